import ./helpers { over }

test "hail on a distant village is no fault of the kingdom's" {
  farm = Farm.sown(:rushby).grown(18, :hail, over("K3", 1))
  expect farm.harvest() == 11 * 87 + 8 * 100
  expect farm.wheat() == 11 * 87
  expect farm.loss() == 0
}

test "a village claims what the shadow spoiled" {
  farm = Farm.sown(:nettlebed).grown(14, :fair, over("B3", 1))
  expect farm.harvest_without_kingdom() == 1900
  expect farm.loss() == 1900 - farm.harvest()
  expect farm.loss() > 80
}

test "pasture saved in a drought makes up for wheat spoiled earlier" {
  spoiled = Farm.sown(:nettlebed).grown(1, :fair, over("B3", 1))
  expect spoiled.loss() > 0

  rescued = spoiled.grown(2, :drought, over("E2", 1))
  expect rescued.gain() > 0
  expect rescued.loss() == 0
}

test "the harvest without the kingdom is the same wherever the kingdom goes" (
  village: Village,
  weeks: List<(Week, Weather, Position, Position)>,
) {
  var one = Farm.sown(village), other = Farm.sown(village)
  for (week, weather, here, there) in weeks {
    one = one.grown(week, weather, here)
    other = other.grown(week, weather, there)
  }

  expect one.harvest_without_kingdom() == other.harvest_without_kingdom()
}

test "hail doesn't shrink an old loss" {
  spoiled = Farm.sown(:nettlebed).grown(14, :fair, over("B3", 1))
  expect spoiled.grown(15, :hail, over("L8", 1)).loss() == spoiled.loss()
}
