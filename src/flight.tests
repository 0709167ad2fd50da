import ./helpers { over }

test "a flight costs its squares and its change of height" {
  flight = Flight.new(over("F5", 2))
  expect flight.cost_to(over("I3", 2)) == 3
  expect flight.cost_to(over("F5", 4)) == 4
  expect flight.cost_to(over("E5", 1)) == 2
}

test "power runs out, and comes back faster low down" {
  var flight = Flight.new(over("B2", 2))
  flight.fly(over("F2", 4))
  expect flight.fly(over("G2", 4)) fails :short_of_power(1, 0)
  for _ in 0..3 { flight.pass_week() }
  expect flight.power == 3

  flight.fly(over("F2", 1))
  flight.pass_week()
  expect flight.power == 4
  for _ in 0..3 { flight.pass_week() }
  expect flight.power == 8
}
