import ./helpers { over }

fn dark_week() -> Sky { Sky { week: 14, weather: :fair, kingdom: over("B3", 1) } }
fn bright_week() -> Sky { Sky { week: 15, weather: :rain, kingdom: over("L8", 1) } }

fn aggrieved() -> Neighbor {
  var neighbor = Neighbor.new(:nettlebed)
  neighbor.pass_week(dark_week())
  neighbor
}

test "a grievance rankles each week until it's paid" {
  var ignored = aggrieved(), paid = aggrieved()
  expect ignored.goodwill < 60
  _ = paid.compensate(16, 10_000)
  ignored.pass_week(bright_week())
  paid.pass_week(bright_week())
  expect ignored.goodwill < aggrieved().goodwill < paid.goodwill
}

test "a short purse pays for what it can" {
  var neighbor = aggrieved()
  expect neighbor.compensate(16, 100) == Deal { bushels: 6, price: 16 }
  expect neighbor.grievance() == aggrieved().grievance() - 6
}

test "a village that's out of goodwill leaves the basket, and money doesn't bring it back" {
  var neighbor = aggrieved()
  for _ in 0..3 { neighbor.pass_week(dark_week()) }
  expect not neighbor.uses_basket()
  _ = neighbor.compensate(16, 100_000)
  expect not neighbor.uses_basket()
}

test "a village can gain with the kingdom far away, from soil that earlier shade kept damp" {
  var neighbor = Neighbor.new(:nettlebed)
  for _ in 0..2 {
    neighbor.pass_week(Sky { week: 13, weather: :drought, kingdom: over("E2", 1) })
  }

  expect neighbor.gain_under(Sky { ..bright_week(), weather: :drought }) > 0
}

test "a village gains nothing when hail misses wheat that the kingdom has already ruined" {
  var neighbor = Neighbor.new(:nettlebed)
  for _ in 0..8 { neighbor.pass_week(dark_week()) }
  for _ in 0..3 { neighbor.pass_week(bright_week()) }  // This soaks all the soil alike.
  expect neighbor.gain_under(Sky { ..bright_week(), weather: :hail }) == 0
}
