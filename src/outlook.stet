// The figures for the `market` order: how much grain a harvest would offer, and how dear it can get
// before anyone goes hungry. They come from real reckonings, and so follow all the harvest's rules.
//
// The claims spell out their own numbers, so that a slip in a constant can't change them too. Here
// 16 is the lowest market price, and 4 a household's bushels of bread.
part outlook/lemmas

import ./harvest { Households, Summer, bushels_per_household, cost }
import ./neighbor { Deal, Neighbor }
import ./prices { Price, plenty_price }

// `needed` is the bushels that the households need beyond the granary.
pub data Outlook { for_sale: Int, needed: Int, highest_price: Price? }

pub fn of(neighbors: List<Neighbor>, summer: Summer, households: Households) -> Outlook {
  require summer.stock() <= (households - 1) * bushels_per_household

  claim result.for_sale == harvest.on_offer(neighbors)
  claim result.needed == households * 4 - summer.stock()
  claim highest_price(neighbors, summer, households) returns _
    and result.highest_price == highest_price(neighbors, summer, households)

  // With too little for sale, some go hungry at any price.
  claim every price: Price {
    if result.for_sale < result.needed
        and feeds_all(neighbors, price, summer, households) returns is_fed {
      not is_fed
    }
  }

  accounts = harvest.reckon(neighbors, plenty_price, summer, households)
  Outlook {
    for_sale: accounts.for_sale(),
    needed: accounts.bread_needed - summer.stock(),
    highest_price: highest_price(neighbors, summer, households),
  }
}

// Returns none if even the lowest market price is too high.
pub fn highest_price(neighbors: List<Neighbor>, summer: Summer, households: Households) -> Price? {
  // If the granary could feed everyone, no price would be too high.
  require summer.stock() <= (households - 1) * bushels_per_household

  claim match result {
    some(price) => price >= 16
      and feeds_all(neighbors, price, summer, households)
      and not feeds_all(neighbors, price + 1, summer, households)
    none => not feeds_all(neighbors, 16, summer, households)
  }

  // Those prices were really tried, so a proof can compare another harvest with theirs.
  claim match result {
    some(price) => feeds_all(neighbors, price, summer, households) returns _
      and feeds_all(neighbors, price + 1, summer, households) returns _
    none => feeds_all(neighbors, 16, summer, households) returns _
  }

  if not feeds_all(neighbors, plenty_price, summer, households) { return none }

  var bearable: Price = plenty_price, too_dear: Price = 2 * plenty_price
  while feeds_all(neighbors, too_dear, summer, households) { too_dear *= 2 }
  while too_dear - bearable > 1 {
    middle = (bearable + too_dear) / 2
    if feeds_all(neighbors, middle, summer, households) {
      bearable = middle
    } else {
      too_dear = middle
    }
  }

  bearable
}

pub fn feeds_all(
  neighbors: List<Neighbor>,
  price: Price,
  summer: Summer,
  households: Households,
) -> Bool {
  claim result == harvest.reckon(neighbors, price, summer, households).has_bread_for(households)

  harvest.reckon(neighbors, price, summer, households).households_fed() == households
}
