import ./helpers { over, over_ripe_wheat, shaded_nettlebed }

const damages = Terms { opening: 20, limit: 15 }
const fee = Terms { opening: 10, limit: 15 }
const over_pasture = Sky { week: 3, weather: :drought, kingdom: over("E2", 1) }

test "a grievance is paid once, at a price between the limit and the asking price" {
  var neighbor = shaded_nettlebed(), treasury: Crowns = 5000
  bushels = neighbor.farm.loss()
  (offer, price) = each((15, 15), (20, 20), (900, 20))
  expect pay(edit neighbor, edit treasury, over_ripe_wheat, damages, offer)
    == :struck(Deal { bushels, price })
  expect pay(edit neighbor, edit treasury, over_ripe_wheat, damages, none) fails :no_grievance
  expect treasury == 5000 - bushels * price
}

test "two rejected offers end the talks until next week" {
  var neighbor = shaded_nettlebed(), treasury: Crowns = 5000
  expect pay(edit neighbor, edit treasury, over_ripe_wheat, damages, 12) == :rejected(false)
  expect pay(edit neighbor, edit treasury, over_ripe_wheat, damages, 14) == :rejected(true)
  expect pay(edit neighbor, edit treasury, over_ripe_wheat, damages, none) fails :walked_away
  expect neighbor.goodwill == shaded_nettlebed().goodwill - 6

  neighbor.pass_week(over_ripe_wheat)
  expect pay(edit neighbor, edit treasury, over_ripe_wheat, damages, none) is :struck(_)
}

test "an offer is close if it's within two crowns of the limit" {
  var neighbor = shaded_nettlebed(), treasury: Crowns = 5000
  (gap, was_close) = each((2, true), (3, false))
  expect pay(edit neighbor, edit treasury, over_pasture, damages, 15 - gap) == :rejected(was_close)
  expect sell(edit neighbor, edit treasury, over_pasture, fee, 15 + gap) == :rejected(was_close)
}

test "an empty treasury can't pay" {
  var neighbor = shaded_nettlebed(), treasury: Crowns = 19
  expect pay(edit neighbor, edit treasury, over_ripe_wheat, damages, none) fails :empty_treasury
}

test "shade is sold once a week, and only to a village that gains by it" {
  var neighbor = Neighbor.new(:nettlebed), treasury: Crowns = 0
  expect sell(edit neighbor, edit treasury, over_ripe_wheat, fee, none) fails :nothing_to_gain
  expect sell(edit neighbor, edit treasury, over_pasture, fee, each(16, Int.max_value()))
    is :rejected(_)
  expect sell(edit neighbor, edit treasury, over_pasture, fee, 15) is :struck(_)
  expect sell(edit neighbor, edit treasury, over_pasture, fee, none) fails :already_sold

  neighbor.pass_week(over_pasture)
  expect treasury == 15 * neighbor.farm.gain()
}

test "shade that's given away earns goodwill" {
  var neighbor = Neighbor.new(:nettlebed), treasury: Crowns = 0
  expect sell(edit neighbor, edit treasury, over_pasture, fee, 0) is :struck(_)
  expect treasury == 0 and neighbor.goodwill > 60
}

test "the basket reaches further from low down, but never to a village that has left it" {
  expect silence(Neighbor.new(:nettlebed), over("I2", 1)) is none
  expect silence(Neighbor.new(:nettlebed), over("I2", 2)) == :out_of_reach
  expect silence(shaded_nettlebed(weeks: 4), over("C2", 1)) == :left_basket
}
