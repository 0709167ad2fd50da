import ./helpers { over }

test "a flight costs its squares and its change of height" {
  flight = Flight.new(over("F5", 2), cargo: 0)
  expect flight.cost_to(over("I3", 2)) == 3
  expect flight.cost_to(over("F5", 4)) == 4
  expect flight.cost_to(over("E5", 1)) == 2
}

test "power runs out, and comes back faster low down" {
  var flight = Flight.new(over("B2", 2), cargo: 0)
  flight.fly(over("F2", 4))
  expect flight.fly(over("G2", 4)) fails :short_of_power(1, 0)
  for _ in 0..3 { flight.pass_week(cargo: 0) }
  expect flight.power == 3

  flight.fly(over("F2", 1))
  flight.pass_week(cargo: 0)
  expect flight.power == 4
  for _ in 0..3 { flight.pass_week(cargo: 0) }
  expect flight.power == 8
}

expect [0, 99, 100, 199, 200, 399, 400].map(cargo => power_limit(cargo)) == [8, 8, 7, 7, 6, 5, 4]

test "grain takes only the power that can no longer be stored" {
  var flight = Flight.new(over("B2", 2), cargo: 0)
  flight.fly(over("E2", 2))
  (cargo, power) = each((200, 5), (300, 5), (400, 4))
  flight.weigh_down(cargo)
  expect flight.power == power
}
