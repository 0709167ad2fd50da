// The year's reckoning. Rents come in, claims are paid, and what's left goes to buy bread.
//
// The claims spell out their own numbers, so that a slip in a constant can't change them too. Here
// 80 is a household's rent, and 4 its bushels of bread.
import ./bargain { Crowns }
import ./granary { Stock }
import ./neighbor { Deal, Neighbor }
import ./prices { Price }

pub const bushels_per_household = 4
pub const rent_per_household = 80
const sold_share = 2  // A village will sell one bushel of its wheat in this many.

pub type Households = Int where it >= 0

// A village's grain, as it's offered to the kingdom.
pub data Lot { bushels: Size, price: Price }

// The crowns and bushels that a year began with, and those that have come and gone by basket.
pub data Summer {
  opening: Crowns,
  shade_sold: Crowns = 0,
  paid_early: Crowns = 0,
  spent_ahead: Crowns = 0,
  opening_stock: Stock = 0,
  bought_ahead: Stock = 0,
}

pub fn Summer.balance(self) -> Int { @opening + @shade_sold - @paid_early - @spent_ahead }

pub fn Summer.stock(self) -> Int { @opening_stock + @bought_ahead }

// Each list has an item for each village, in order.
pub data Accounts {
  neighbors: List<Neighbor>,  // As they stand once their claims are paid.
  grain_price: Price,
  summer: Summer,
  rents: Crowns,
  payments: List<Deal>,
  lots: List<Lot>,
  bread_needed: Int,
  purchases: List<Deal>,
  closing: Crowns,
}

pub fn Accounts.for_sale(self) -> Int { @lots.sum(lot => lot.bushels) }

pub fn Accounts.bread_bought(self) -> Int { @purchases.sum(deal => deal.bushels) }

// All that there is to eat, from the granary and from the harvest.
pub fn Accounts.bread(self) -> Int { @summer.stock() + @bread_bought() }

pub fn Accounts.bread_short(self) -> Int { max(@bread_needed - @bread(), 0) }

// A household that can't have all its bread leaves, and eats none.
pub fn Accounts.households_fed(self) -> Int { min(@bread(), @bread_needed) / bushels_per_household }

pub fn Accounts.bread_eaten(self) -> Int { @households_fed() * bushels_per_household }

pub fn Accounts.bread_left(self) -> Int { @bread() - @bread_eaten() }

pub spec fn Accounts.has_bread_for(self, households: Int) -> Bool {
  @summer.opening_stock + @summer.bought_ahead + @purchases.sum(deal => deal.bushels)
    >= households * 4
}

// The first seven rows of the table of crowns add up to the eighth.
pub spec fn Accounts.adds_up(self) -> Bool {
  came = @summer.shade_sold + @rents
  went = @summer.paid_early + @summer.spent_ahead + cost(@payments) + cost(@purchases)
  @summer.opening + came - went == @closing
}

pub fn reckon(
  take neighbors: List<Neighbor>,
  grain_price: Price,
  summer: Summer,
  households: Households,
) -> Accounts {
  // Every crown that came or went is in the accounts.
  claim result.summer == summer and result.rents == households * 80
  claim result.adds_up()

  // Only unpaid bushels are paid for, and each is then marked as paid.
  claim result.payments.size == result.neighbors.size == neighbors.size
  claim every at, before in neighbors {
    is_settlement(before, result.payments[at], result.neighbors[at])
      and result.payments[at].price == grain_price
  }

  // If the treasury and the rents can meet every claim, none is left unpaid.
  spec funds = summer.balance() + households * 80
  claim if bushels_owed(neighbors) * grain_price <= funds {
    every neighbor in result.neighbors { neighbor.owed() == 0 }
  }

  // Claims are paid in order and before bread, so a village goes short only if the crowns ran out.
  claim every at, neighbor in result.neighbors {
    neighbor.owed() == 0 or funds - cost(result.payments[..at + 1]) < grain_price
  }

  // No grain comes from a village that has left the basket.
  claim result.purchases.size == result.neighbors.size
  claim every at, neighbor in result.neighbors {
    neighbor.uses_basket() or result.purchases[at].bushels == 0
  }

  // A village sells at most half its wheat, and the kingdom buys only what its granary lacks.
  spec bread = result.purchases.sum(deal => deal.bushels)
  spec lacking = max(households * 4 - summer.stock(), 0)
  claim 0 <= bread <= lacking and result.bread_needed == households * 4
  claim every at, deal in result.purchases {
    0 <= deal.bushels <= result.neighbors[at].farm.wheat() / 2
  }

  // Nobody goes hungry while there's grain for sale that the treasury could buy.
  claim bread == lacking or every at, deal in result.purchases {
    not result.neighbors[at].uses_basket()
      or deal.bushels == result.neighbors[at].farm.wheat() / 2
      or result.closing < deal.price
  }

  // Of all the grain that's for sale, the cheapest is bought first, and a tie goes by village.
  claim is_cheapest_first(result.lots, result.purchases)
  claim every at, neighbor in result.neighbors {
    result.lots[at].price == result.purchases[at].price
      and (not neighbor.uses_basket() or result.lots[at].bushels == neighbor.farm.wheat() / 2)
  }

  // The lots add up to all that the villages will sell, whatever the price, and no more is bought.
  claim bread <= result.lots.sum(lot => lot.bushels) == on_offer(neighbors)

  // Friends sell cheaper.
  claim every at, neighbor in result.neighbors {
    result.purchases[at].price == (grain_price * (130 - neighbor.goodwill / 2)).ceil_div(100)
  }

  rents = households * rent_per_household
  bread_needed = households * bushels_per_household
  var purse: Crowns = summer.balance() + rents
  payments = pay_claims(edit neighbors, grain_price, edit purse)
  lots = neighbors.map(neighbor => lot_of(neighbor, grain_price))
  purchases = buy_grain(lots, max(bread_needed - summer.stock(), 0), edit purse)
  Accounts {
    neighbors,
    grain_price,
    summer,
    rents,
    payments,
    lots,
    bread_needed,
    purchases,
    closing: purse,
  }
}

pub spec fn cost(deals: [Deal]) -> Int { deals.sum(deal => deal.bushels * deal.price) }

// Half the wheat of each village that uses the basket.
pub spec fn on_offer(neighbors: [Neighbor]) -> Int {
  neighbors.sum(neighbor => if neighbor.goodwill > 0 { neighbor.farm.wheat() / 2 } else { 0 })
}

pub spec fn bushels_owed(neighbors: [Neighbor]) -> Int {
  claim result >= 0

  neighbors.sum(neighbor => neighbor.owed())
}

// The payment is for bushels that were owed, and is entered in the ledger. It leaves the crops and
// the claims as they were, and brings no village back to the basket.
pub spec fn is_settlement(before: Neighbor, payment: Deal, after: Neighbor) -> Bool {
  0 <= payment.bushels <= before.owed()
    and after.ledger.paid == before.ledger.paid + payment.bushels
    and after.ledger.claimed == before.ledger.claimed
    and after.village == before.village
    and after.farm == before.farm
    and after.uses_basket() == before.uses_basket()
    and after.has_shade_this_week == before.has_shade_this_week
    and after.rejections_this_week == before.rejections_this_week
    and (not before.uses_basket()
      or after.goodwill == min(before.goodwill + payment.bushels / 12, 100))
    and after.sold_ahead == before.sold_ahead
}

fn pay_claims(edit neighbors: List<Neighbor>, price: Price, edit purse: Crowns) -> List<Deal> {
  claim purse == old purse - cost(result)

  // Only unpaid bushels are paid for, and each is then marked as paid.
  claim result.size == neighbors.size == (old neighbors).size
  claim every at, before in old neighbors {
    is_settlement(before, result[at], neighbors[at]) and result[at].price == price
  }

  claim every at, neighbor in neighbors {
    neighbor.owed() == 0 or old purse - cost(result[..at + 1]) < price
  }

  claim if bushels_owed(old neighbors) * price <= old purse {
    every neighbor in neighbors { neighbor.owed() == 0 }
  }

  var payments = List<Deal>()
  for at, edit neighbor in neighbors {
    invariant if bushels_owed(old neighbors) * price <= old purse {
      bushels_owed((old neighbors)[at..]) * price <= purse
        and every done in 0..at { neighbors[done].owed() == 0 }
    }

    payment = neighbor.compensate(price, budget: purse)
    purse -= payment.crowns()
    payments.push(payment)
  }

  payments
}

fn lot_of(neighbor: Neighbor, grain_price: Price) -> Lot {
  Lot {
    bushels: if neighbor.uses_basket() { neighbor.farm.wheat() / sold_share } else { 0 },
    price: prices.selling_price(grain_price, neighbor.goodwill),
  }
}

// A lot isn't touched while any is left of a cheaper one, or of an earlier one at the same price.
spec fn is_cheapest_first(lots: [Lot], purchases: [Deal]) -> Bool {
  purchases.size == lots.size and every first in 0..lots.size {
    every then in 0..lots.size {
      if (lots[first].price, first) < (lots[then].price, then) and purchases[then].bushels > 0 {
        purchases[first].bushels == lots[first].bushels
      }
    }
  }
}

// Buys the cheapest grain first, until there's enough or the purse runs out. The sort is stable, so
// lots of the same price stay in the villages' order, which is alphabetical.
fn buy_grain(lots: [Lot], needed: Int, edit purse: Crowns) -> List<Deal> {
  require needed >= 0

  claim purse == old purse - cost(result)
  claim result.size == lots.size
  claim every at, deal in result {
    0 <= deal.bushels <= lots[at].bushels and deal.price == lots[at].price
  }

  spec bought = result.sum(deal => deal.bushels)
  claim 0 <= bought <= needed
  claim bought == needed
    or every at, deal in result { deal.bushels == lots[at].bushels or purse < deal.price }

  claim is_cheapest_first(lots, result)

  var purchases = lots.map(lot => Deal { bushels: 0, price: lot.price }), wanted = needed
  sellers = List.filled_by(lots.size, at => at)
  prove every at in 0..lots.size { sellers[at] == at and sellers.has(at) }
  cheapest_first = sellers.sorted_by(at => lots[at].price)
  prove every at in 0..lots.size { cheapest_first.has(at) }
  for turn, at in cheapest_first {
    invariant wanted == needed - purchases.sum(deal => deal.bushels)
    invariant every seller, deal in purchases { deal.price == lots[seller].price }
    invariant wanted == 0 or every done in 0..lots.size {
      not cheapest_first[..turn].has(done)
        or purchases[done].bushels == lots[done].bushels
        or purse < lots[done].price
    }

    edit purchase = purchases[at]
    unsold = lots[at].bushels - purchase.bushels
    bushels = min(min(wanted, unsold), purse / purchase.price)
    purchase.bushels += bushels
    purse -= bushels * purchase.price
    wanted -= bushels
  }

  prove cheapest_first[..cheapest_first.size] == cheapest_first
  prove wanted == 0 or every done in 0..lots.size {
    purchases[done].bushels == lots[done].bushels or purse < lots[done].price
  }

  purchases
}
