// How dear grain can get before anyone goes hungry. Each price is tried on a real reckoning, so
// that the answer goes by all of the harvest's rules.
import ./harvest { Households, Summer, bushels_per_household }
import ./market { Price, plenty_price }
import ./neighbor { Neighbor }

// Returns none if even the lowest market price is too high.
pub fn highest_price(neighbors: List<Neighbor>, summer: Summer, households: Households) -> Price? {
  // If the granary could feed everyone, no price would be too high.
  require summer.stock() <= (households - 1) * bushels_per_household

  if not feeds_all(neighbors, plenty_price, summer, households) { return none }

  var bearable: Price = plenty_price, too_dear: Price = 2 * plenty_price
  while feeds_all(neighbors, too_dear, summer, households) { too_dear *= 2 }
  while too_dear - bearable > 1 {
    middle = (bearable + too_dear) / 2
    if feeds_all(neighbors, middle, summer, households) {
      bearable = middle
    } else {
      too_dear = middle
    }
  }

  bearable
}

fn feeds_all(
  neighbors: List<Neighbor>,
  price: Price,
  summer: Summer,
  households: Households,
) -> Bool {
  harvest.reckon(neighbors, price, summer, households).households_fed() == households
}
