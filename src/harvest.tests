import ./helpers { shaded_nettlebed }
import ./vale { Village }

fn unharmed_vale() -> List<Neighbor> { Village.all.map(village => Neighbor.new(village)) }

fn vale_with(neighbor: Neighbor) -> List<Neighbor> {
  var neighbors = unharmed_vale()
  neighbors[Int(neighbor.village)] = neighbor
  neighbors
}

test "in a year with no harm, the kingdom pays only for its bread" {
  accounts = reckon(unharmed_vale(), 16, Summer { opening: 500 }, 250)
  expect accounts.bread_bought() == 1000
  expect accounts.closing == 500 + 250 * rent_per_household - 16_000
}

test "only the bushels that weren't paid for in summer are paid for at harvest" {
  var neighbors = vale_with(shaded_nettlebed())
  expect neighbors[0].compensate(10, budget: 400).bushels == 40
  accounts = reckon(neighbors, 20, Summer { opening: 400, paid_early: 400 }, 250)
  expect accounts.payments[0] == Deal { bushels: neighbors[0].farm.loss() - 40, price: 20 }
}

test "a village that has left the basket is paid its claim, and sells nothing" {
  accounts = reckon(vale_with(shaded_nettlebed(weeks: 4)), 20, Summer { opening: 50_000 }, 1000)
  expect accounts.payments[0].bushels == accounts.neighbors[0].farm.loss()
  expect accounts.purchases.map(deal => deal.bushels) == [0, 550, 550, 550, 550]
}

test "claims come before bread, and what can't be paid is still owed" {
  accounts =
    reckon(vale_with(shaded_nettlebed()), 20, Summer { opening: 205 - rent_per_household }, 1)
  expect accounts.neighbors[0].grievance() == accounts.neighbors[0].farm.loss() - 10
  expect accounts.bread_bought() == 0
  expect accounts.closing == 5
}

test "the cheapest grain is bought first, as far as the purse goes" {
  lots = [
    Lot { bushels: 5, price: 30 },
    Lot { bushels: 5, price: 10 },
    Lot { bushels: 5, price: 20 },
  ]
  (held, bought, left) = each((1000, [2, 5, 5], 790), (99, [0, 5, 2], 9), (0, [0, 0, 0], 0))
  var purse: Crowns = held
  expect buy_grain(lots, 12, edit purse).map(deal => deal.bushels) == bought
  expect purse == left
}

test "lots of the same price are bought in order, until the need or the purse runs out" {
  lots = [20, 10, 20, 10, 20].map(price => Lot { bushels: 5, price })
  (needed, held, bought) = each(
    (3, 1000, [0, 3, 0, 0, 0]),
    (17, 1000, [5, 5, 2, 5, 0]),
    (25, 79, [0, 5, 0, 2, 0]),
    (25, 339, [5, 5, 5, 5, 1]),
  )
  var purse: Crowns = held
  expect buy_grain(lots, needed, edit purse).map(deal => deal.bushels) == bought
}

test "the granary is eaten first, and only the rest is bought" {
  (households, bought, left) = each((250, 600, 0), (100, 0, 0), (99, 0, 4))
  accounts = reckon(unharmed_vale(), 16, Summer { opening: 0, opening_stock: 400 }, households)
  expect accounts.bread_bought() == bought and accounts.bread_left() == left
  expect accounts.households_fed() == households and accounts.bread_short() == 0
}

test "the granary isn't taken for a claim that the treasury can't meet" {
  accounts = reckon(vale_with(shaded_nettlebed()), 20, Summer { opening: 0, opening_stock: 7 }, 2)
  expect accounts.neighbors[0].grievance() == accounts.neighbors[0].farm.loss() - 8
  expect (accounts.households_fed(), accounts.bread_short(), accounts.bread_left()) == (1, 1, 3)
}
