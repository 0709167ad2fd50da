// The search only tries a few prices. These lemmas show that its figure decides every other price
// too, and each comes before those that it rests on. None of this is in the built game.
part of outlook

// Whatever the market price turns out to be, the figure says whether everyone eats.
pub proof fn figure_decides(
  neighbors: List<Neighbor>,
  price: Price,
  summer: Summer,
  households: Households,
) {
  require price >= 16 and summer.stock() <= (households - 1) * 4

  claim if highest_price(neighbors, summer, households) returns figure
      and harvest.reckon(neighbors, price, summer, households) returns accounts {
    accounts.has_bread_for(households) == (figure is some(most) and price <= most)
  }

  // The price is compared with the nearest one that the search tried.
  if highest_price(neighbors, summer, households) returns figure {
    match figure {
      some(most) if price <= most =>
        cheaper_grain_starves_nobody(neighbors, price, most, summer, households)
      some(most) => cheaper_grain_starves_nobody(neighbors, most + 1, price, summer, households)
      none => cheaper_grain_starves_nobody(neighbors, 16, price, summer, households)
    }
  }
}

// A harvest that feeds everyone at one market price does so at any lower one.
pub proof fn cheaper_grain_starves_nobody(
  neighbors: List<Neighbor>,
  low: Price,
  high: Price,
  summer: Summer,
  households: Households,
) {
  require low <= high and summer.stock() <= (households - 1) * 4

  claim if harvest.reckon(neighbors, low, summer, households) returns cheap
      and harvest.reckon(neighbors, high, summer, households) returns dear
      and dear.has_bread_for(households) {
    cheap.has_bread_for(households)
  }

  if harvest.reckon(neighbors, low, summer, households) returns cheap
      and harvest.reckon(neighbors, high, summer, households) returns dear
      and dear.has_bread_for(households) {
    // Too few crowns for a household's bread are left when a claim goes unpaid, so none did.
    prove dear.purchases.sum(deal => deal.bushels) >= 4
    prove every deal in dear.purchases { deal.price * 2 >= high }
    costs_at_least(dear.purchases, high.ceil_div(2))
    prove cost(dear.purchases) >= high
    prove every at in 0..neighbors.size { dear.neighbors[at].owed() == 0 } by {
      costs_at_least(dear.payments[at + 1..], 0)
      prove cost(dear.payments) == cost(dear.payments[..at + 1]) + cost(dear.payments[at + 1..])
    }

    // At the lower price, the same claims cost no more and win the same goodwill.
    prove every at in 0..neighbors.size { dear.payments[at].bushels == neighbors[at].owed() }
    paid_in_full(neighbors, dear.payments, high)
    prove harvest.bushels_owed(neighbors) * low <= cost(dear.payments)
    prove every at in 0..neighbors.size { cheap.payments[at].bushels == neighbors[at].owed() }
    paid_in_full(neighbors, cheap.payments, low)
    prove every at in 0..neighbors.size {
      cheap.neighbors[at].goodwill == dear.neighbors[at].goodwill
    }

    prove every at in 0..neighbors.size { cheap.purchases[at].price <= dear.purchases[at].price }

    if not cheap.has_bread_for(households) {
      cheapest_first_buys_most(cheap.purchases, dear.purchases, cheap.closing)
    }
  }
}

proof fn costs_at_least(deals: [Deal], price: Int) {
  require every deal in deals { deal.bushels >= 0 and deal.price >= price }

  claim cost(deals) >= deals.sum(deal => deal.bushels) * price

  if deals.size > 0 { costs_at_least(deals[1..], price) }
}

proof fn paid_in_full(neighbors: [Neighbor], payments: [Deal], price: Int) {
  require payments.size == neighbors.size
  require every at, deal in payments {
    deal.bushels == neighbors[at].owed() and deal.price == price
  }

  claim cost(payments) == harvest.bushels_owed(neighbors) * price

  if payments.size > 0 { paid_in_full(neighbors[1..], payments[1..], price) }
}

// No other way of spending the same crowns, at prices that are no lower, buys more bushels.
proof fn cheapest_first_buys_most(bought: [Deal], other: [Deal], left: Int) {
  require bought.size == other.size and left >= 0 and cost(other) <= cost(bought) + left
  require every at, deal in bought { other[at].bushels >= 0 and deal.price <= other[at].price }
  require every at, deal in bought {
    if deal.bushels < other[at].bushels {
      left < deal.price
        and every taken in bought { taken.bushels <= 0 or taken.price <= deal.price }
    }
  }

  claim other.sum(deal => deal.bushels) <= bought.sum(deal => deal.bushels)

  spec margin = dearest(bought, left + 1)
  swaps_save_nothing(bought, other, margin)
}

spec fn dearest(deals: [Deal], floor: Int) -> Int {
  claim result >= floor and every deal in deals { deal.bushels <= 0 or deal.price <= result }
  claim result == floor or any deal in deals { deal.bushels > 0 and deal.price == result }

  last = deals.last() else return floor
  max(dearest(deals[..deals.size - 1], floor), if last.bushels > 0 { last.price } else { floor })
}

// Each bushel that's given up saves at most `margin`, and each that's added costs at least that.
proof fn swaps_save_nothing(bought: [Deal], other: [Deal], margin: Int) {
  require bought.size == other.size
  require every at, deal in bought {
    other[at].bushels >= 0
      and deal.price <= other[at].price
      and (deal.bushels <= other[at].bushels or deal.price <= margin)
      and (deal.bushels >= other[at].bushels or deal.price >= margin)
  }

  claim cost(other) - cost(bought)
    >= (other.sum(deal => deal.bushels) - bought.sum(deal => deal.bushels)) * margin

  if bought.size > 0 {
    prove (other[0].bushels - bought[0].bushels) * (bought[0].price - margin) >= 0
    prove other[0].bushels * other[0].price >= other[0].bushels * bought[0].price
    swaps_save_nothing(bought[1..], other[1..], margin)
  }
}
