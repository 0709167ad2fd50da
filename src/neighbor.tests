import ./helpers { over, shaded_nettlebed }

const far_away = Sky { week: 15, weather: :rain, kingdom: over("L8", 1) }

test "a grievance rankles each week until it's paid" {
  var ignored = shaded_nettlebed(), paid = shaded_nettlebed()
  expect ignored.goodwill < 60
  _ = paid.compensate(16, 10_000)
  ignored.pass_week(far_away)
  paid.pass_week(far_away)
  expect ignored.goodwill < shaded_nettlebed().goodwill < paid.goodwill
}

test "a short purse pays for what it can" {
  var neighbor = shaded_nettlebed()
  expect neighbor.compensate(16, 100) == Deal { bushels: 6, price: 16 }
  expect neighbor.grievance() == shaded_nettlebed().grievance() - 6
}

test "a village that's out of goodwill leaves the basket, and money doesn't bring it back" {
  var neighbor = shaded_nettlebed(weeks: 4)
  expect not neighbor.uses_basket()
  _ = neighbor.compensate(16, 100_000)
  expect not neighbor.uses_basket()
}

test "a village can gain with the kingdom far away, from soil that earlier shade kept damp" {
  var neighbor = Neighbor.new(:nettlebed)
  for _ in 0..2 {
    neighbor.pass_week(Sky { week: 13, weather: :drought, kingdom: over("E2", 1) })
  }

  expect neighbor.gain_under(Sky { ..far_away, weather: :drought }) > 0
}

test "a village gains nothing when hail misses wheat that the kingdom has already ruined" {
  var neighbor = shaded_nettlebed(weeks: 8)
  for _ in 0..3 { neighbor.pass_week(far_away) }  // This soaks all the soil alike.
  expect neighbor.gain_under(Sky { ..far_away, weather: :hail }) == 0
}
