// The figures for the `market` order: how much grain a harvest would offer, and how dear it can get
// before anyone goes hungry. They come from real reckonings, and so follow all the harvest's rules.
import ./harvest { Households, Summer, bushels_per_household, cost }
import ./neighbor { Deal, Neighbor }
import ./prices { Price, plenty_price }

// `needed` is the bushels that the households need beyond the granary.
pub data Outlook { for_sale: Int, needed: Int, highest_price: Price? }

pub fn of(neighbors: List<Neighbor>, summer: Summer, households: Households) -> Outlook {
  require summer.stock() <= (households - 1) * bushels_per_household

  claim result.for_sale == harvest.on_offer(neighbors)
  claim result.needed == households * 4 - summer.stock()
  claim highest_price(neighbors, summer, households) returns _
    and result.highest_price == highest_price(neighbors, summer, households)

  // With too little for sale, some go hungry at any price.
  claim every price: Price {
    if result.for_sale < result.needed
        and feeds_all(neighbors, price, summer, households) returns is_fed {
      not is_fed
    }
  }

  accounts = harvest.reckon(neighbors, plenty_price, summer, households)
  Outlook {
    for_sale: accounts.for_sale(),
    needed: accounts.bread_needed - summer.stock(),
    highest_price: highest_price(neighbors, summer, households),
  }
}

// Returns none if even the lowest market price is too high.
pub fn highest_price(neighbors: List<Neighbor>, summer: Summer, households: Households) -> Price? {
  // If the granary could feed everyone, no price would be too high.
  require summer.stock() <= (households - 1) * bushels_per_household

  claim match result {
    some(price) => price >= 16
      and feeds_all(neighbors, price, summer, households)
      and not feeds_all(neighbors, price + 1, summer, households)
    none => not feeds_all(neighbors, 16, summer, households)
  }

  // Those prices were really tried, so a proof can compare another harvest with theirs.
  claim match result {
    some(price) => feeds_all(neighbors, price, summer, households) returns _
      and feeds_all(neighbors, price + 1, summer, households) returns _
    none => feeds_all(neighbors, 16, summer, households) returns _
  }

  if not feeds_all(neighbors, plenty_price, summer, households) { return none }

  var bearable: Price = plenty_price, too_dear: Price = 2 * plenty_price
  while feeds_all(neighbors, too_dear, summer, households) { too_dear *= 2 }
  while too_dear - bearable > 1 {
    middle = (bearable + too_dear) / 2
    if feeds_all(neighbors, middle, summer, households) {
      bearable = middle
    } else {
      too_dear = middle
    }
  }

  bearable
}

pub fn feeds_all(
  neighbors: List<Neighbor>,
  price: Price,
  summer: Summer,
  households: Households,
) -> Bool {
  claim result == harvest.reckon(neighbors, price, summer, households).has_bread_for(households)

  harvest.reckon(neighbors, price, summer, households).households_fed() == households
}

// So every price up to the figure feeds everyone, and none above it does.
pub proof fn cheaper_grain_starves_nobody(
  neighbors: List<Neighbor>,
  low: Price,
  high: Price,
  summer: Summer,
  households: Households,
) {
  require low <= high and summer.stock() <= (households - 1) * 4

  claim if harvest.reckon(neighbors, low, summer, households) returns cheap
      and harvest.reckon(neighbors, high, summer, households) returns dear
      and dear.has_bread_for(households) {
    cheap.has_bread_for(households)
  }

  if harvest.reckon(neighbors, low, summer, households) returns cheap
      and harvest.reckon(neighbors, high, summer, households) returns dear
      and dear.has_bread_for(households) {
    // Too few crowns for a household's bread are left when a claim goes unpaid, so none did.
    prove dear.purchases.sum(deal => deal.bushels) >= 4
    prove every deal in dear.purchases { deal.price * 2 >= high }
    costs_at_least(dear.purchases, high.ceil_div(2))
    prove cost(dear.purchases) >= high
    prove every at in 0..neighbors.size { dear.neighbors[at].owed() == 0 } by {
      costs_at_least(dear.payments[at + 1..], 0)
      prove cost(dear.payments) == cost(dear.payments[..at + 1]) + cost(dear.payments[at + 1..])
    }

    // At the lower price, the same claims cost no more and win the same goodwill.
    prove every at in 0..neighbors.size { dear.payments[at].bushels == neighbors[at].owed() }
    paid_in_full(neighbors, dear.payments, high)
    prove harvest.bushels_owed(neighbors) * low <= cost(dear.payments)
    prove every at in 0..neighbors.size { cheap.payments[at].bushels == neighbors[at].owed() }
    paid_in_full(neighbors, cheap.payments, low)
    prove every at in 0..neighbors.size {
      cheap.neighbors[at].goodwill == dear.neighbors[at].goodwill
    }

    prove every at in 0..neighbors.size { cheap.purchases[at].price <= dear.purchases[at].price }

    if not cheap.has_bread_for(households) {
      cheapest_first_buys_most(cheap.purchases, dear.purchases, cheap.closing)
    }
  }
}

// So whatever the market price turns out to be, the figure says whether everyone eats.
pub proof fn figure_decides(
  neighbors: List<Neighbor>,
  price: Price,
  summer: Summer,
  households: Households,
) {
  require price >= 16 and summer.stock() <= (households - 1) * 4

  claim if highest_price(neighbors, summer, households) returns figure
      and harvest.reckon(neighbors, price, summer, households) returns accounts {
    accounts.has_bread_for(households) == (figure is some(most) and price <= most)
  }

  // The price is compared with the nearest one that the search tried.
  if highest_price(neighbors, summer, households) returns figure {
    match figure {
      some(most) if price <= most =>
        cheaper_grain_starves_nobody(neighbors, price, most, summer, households)
      some(most) => cheaper_grain_starves_nobody(neighbors, most + 1, price, summer, households)
      none => cheaper_grain_starves_nobody(neighbors, 16, price, summer, households)
    }
  }
}

proof fn costs_at_least(deals: [Deal], price: Int) {
  require every deal in deals { deal.bushels >= 0 and deal.price >= price }

  claim cost(deals) >= deals.sum(deal => deal.bushels) * price

  if deals.size > 0 { costs_at_least(deals[1..], price) }
}

proof fn paid_in_full(neighbors: [Neighbor], payments: [Deal], price: Int) {
  require payments.size == neighbors.size
  require every at, deal in payments {
    deal.bushels == neighbors[at].owed() and deal.price == price
  }

  claim cost(payments) == harvest.bushels_owed(neighbors) * price

  if payments.size > 0 { paid_in_full(neighbors[1..], payments[1..], price) }
}

// No other way of spending the same crowns, at prices that are no lower, buys more bushels.
proof fn cheapest_first_buys_most(bought: [Deal], other: [Deal], left: Int) {
  require bought.size == other.size and left >= 0 and cost(other) <= cost(bought) + left
  require every at, deal in bought { other[at].bushels >= 0 and deal.price <= other[at].price }
  require every at, deal in bought {
    if deal.bushels < other[at].bushels {
      left < deal.price
        and every taken in bought { taken.bushels <= 0 or taken.price <= deal.price }
    }
  }

  claim other.sum(deal => deal.bushels) <= bought.sum(deal => deal.bushels)

  spec margin = dearest(bought, left + 1)
  swaps_save_nothing(bought, other, margin)
}

spec fn dearest(deals: [Deal], floor: Int) -> Int {
  claim result >= floor and every deal in deals { deal.bushels <= 0 or deal.price <= result }
  claim result == floor or any deal in deals { deal.bushels > 0 and deal.price == result }

  last = deals.last() else return floor
  max(dearest(deals[..deals.size - 1], floor), if last.bushels > 0 { last.price } else { floor })
}

// Each bushel that's given up saves at most `margin`, and each that's added costs at least that.
proof fn swaps_save_nothing(bought: [Deal], other: [Deal], margin: Int) {
  require bought.size == other.size
  require every at, deal in bought {
    other[at].bushels >= 0
      and deal.price <= other[at].price
      and (deal.bushels <= other[at].bushels or deal.price <= margin)
      and (deal.bushels >= other[at].bushels or deal.price >= margin)
  }

  claim cost(other) - cost(bought)
    >= (other.sum(deal => deal.bushels) - bought.sum(deal => deal.bushels)) * margin

  if bought.size > 0 {
    prove (other[0].bushels - bought[0].bushels) * (bought[0].price - margin) >= 0
    prove other[0].bushels * other[0].price >= other[0].bushels * bought[0].price
    swaps_save_nothing(bought[1..], other[1..], margin)
  }
}
