// What grain is worth, and how far a village will move in a bargain.
import ./vale { Village }

pub const max_mood = 15
pub const plenty_price = 16
const shortage_per_crown = 250  // Each time the vale loses this much wheat, the price rises by one.

pub type Price = Int where it >= 1  // Crowns a bushel.
pub type Goodwill = Int where 0 <= it <= 100
pub type Mood = Int where 0 <= it <= max_mood  // It changes weekly, and the player never sees it.

pub fn grain_price(wheat_lost: Int) -> Price { plenty_price + wheat_lost / shortage_per_crown }

// A village sells at the market price when its goodwill is 60, and cheaper to a better friend.
pub fn selling_price(market_price: Price, goodwill: Goodwill) -> Price {
  (market_price * (130 - goodwill / 2)).ceil_div(100)
}

table softness(village: Village) -> u8 {
  :nettlebed         => 0
  :thorn             => 5
  :quarle or :yarrow => 10
  :rushby            => 15
}

// A village names its `opening` price, and would go as far as its secret `limit`.
pub data Terms { opening: Int, limit: Int }

// `damages` is for each bushel that was spoiled, and `fee` for each that's about to be saved.
pub data Stance { damages: Terms, fee: Terms }

pub fn stance(village: Village, grain_price: Price, goodwill: Goodwill, mood: Mood) -> Stance {
  // A village stands by its own offer, and never pays more to save a bushel than it's worth.
  claim 1 <= result.damages.limit <= result.damages.opening
  claim 0 <= result.fee.opening <= result.fee.limit <= grain_price

  percent = softness(village) + goodwill / 5 + mood
  leeway = grain_price * percent / 100
  Stance {
    damages: Terms { opening: grain_price, limit: grain_price - leeway },
    fee: Terms { opening: grain_price / 2, limit: grain_price / 2 + leeway },
  }
}

expect grain_price(0) == 16
expect grain_price(1500) == 22
expect [1, 60, 100].map(goodwill => selling_price(20, goodwill)) == [26, 20, 16]
expect stance(:nettlebed, 20, 0, 0).damages.limit == 20
expect stance(:rushby, 20, 100, 15).damages.limit == 10

test "a village gives ground by its character, its goodwill and its mood" {
  (village, character) =
    each((Village.nettlebed, 0), (:thorn, 5), (:quarle, 10), (:yarrow, 10), (:rushby, 15))
  (goodwill, mood, extra) = each((0, 0, 0), (100, 0, 20), (0, 15, 15), (59, 3, 14))
  expect stance(village, 100, goodwill, mood) == Stance {
    damages: Terms { opening: 100, limit: 100 - character - extra },
    fee: Terms { opening: 50, limit: 50 + character + extra },
  }
}
