// The grain that the kingdom carries, and what it costs to buy it ahead of the harvest.
//
// The claims spell out their own numbers, so that a slip in a constant can't change them too. Here
// 400 is the granary's size.
import ./bargain { Crowns, silence, will_talk }
import ./neighbor { Neighbor }
import ./prices { Price }
import ./shadow { Position }

pub const capacity = 400
pub const bushels_per_markup = 10  // A village asks a crown more each time it has sold this many.

pub type Stock = Int where 0 <= it <= capacity  // Bushels aboard.
pub type Count = Int where it >= 1              // Bushels in one purchase.

pub type Refusal = short_of_room(room: Stock) | short_of_crowns(cost: Int, held: Crowns)

// What a village asks for one bushel, once `earlier` more have been added to what it has sold.
pub fn bushel_price(neighbor: Neighbor, grain_price: Price, earlier: Size = 0) -> Price {
  markup = (neighbor.sold_ahead + earlier) / bushels_per_markup
  prices.selling_price(grain_price, neighbor.goodwill) + markup
}

// Each bushel costs the village's harvest price, and 1 for every full 10 that were sold before it.
pub spec fn charge(grain_price: Int, goodwill: Int, already_sold: Int, count: Int) -> Int {
  if count <= 0 { return 0 }

  last = (grain_price * (130 - goodwill / 2)).ceil_div(100) + (already_sold + count - 1) / 10
  charge(grain_price, goodwill, already_sold, count - 1) + last
}

fn cost(neighbor: Neighbor, grain_price: Price, count: Count) -> Crowns {
  claim result == charge(grain_price, neighbor.goodwill, neighbor.sold_ahead, count)

  var crowns: Crowns = 0
  for earlier in 0..count { crowns += bushel_price(neighbor, grain_price, earlier) }
  crowns
}

// Buys all of `count` or none of it, and returns the cost.
pub fn buy(
  edit neighbor: Neighbor,
  edit treasury: Crowns,
  edit stock: Stock,
  kingdom: Position,
  grain_price: Price,
  count: Count,
) -> Crowns {
  spec asked = charge(grain_price, old neighbor.goodwill, old neighbor.sold_ahead, count)
  claim succeeds
    == (will_talk(old neighbor, kingdom) and old stock + count <= 400 and asked <= old treasury)
  claim if succeeds {
    result == asked and treasury == old treasury - asked and stock == old stock + count
  } else {
    identical(neighbor, old neighbor) and treasury == old treasury and stock == old stock
  }

  claim neighbor.has_only_sold(old neighbor, if succeeds { count } else { 0 })

  if silence(neighbor, kingdom) is some(reason) { fail reason }
  if count > capacity - stock { fail Refusal.short_of_room(capacity - stock) }
  crowns = cost(neighbor, grain_price, count)
  if crowns > treasury { fail Refusal.short_of_crowns(crowns, treasury) }

  neighbor.sell_ahead(count)
  treasury -= crowns
  stock += count
  crowns
}
