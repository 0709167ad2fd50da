import ./nature_model { afternoon_east, afternoon_north, noon_north }

test "the sun follows its path all season" {
  at = each(0..20)
  expect Sun.in_week(at + 1) == Sun {
    noon: Throw { sideways: 0, north: noon_north[at] },
    slanting: Throw { sideways: afternoon_east[at], north: afternoon_north[at] },
  }
}
