// The two bargains that are struck by basket: paying for spoiled crops, and selling shade.
//
// The claims spell out their own numbers, so that a slip in a constant can't change them too. Here
// 7 is the rope's length, and 2 the most rejections in a week.
import ./neighbor { Deal, Neighbor, Sky, max_rejections }
import ./prices { Price, Terms }
import ./shadow { Height, Position }

const rope_length = 7
const near_miss = 2  // A village lets on when an offer is within this many crowns of its limit.

pub type Crowns = Int where it >= 0

// Why a village can't be talked to.
pub table Silence | label: Str       | message: Str {
  left_basket     | "(has left it)"  | "sends the basket back empty"
  out_of_reach    | "(out of reach)" | "is beyond the basket's reach. Fly nearer, or lower"
  walked_away     | "(walked away)"  | "has heard enough offers for one week"
}

// Why there's nothing to bargain over. Unlike a rejected offer, it costs no goodwill.
pub table Obstacle | message: Str {
  no_grievance     | "has no grievance to pay"
  empty_treasury   | "wants coin, and you can't afford one bushel at that price"
  nothing_to_gain  | "gains nothing from you this week, all told"
  already_sold     | "already has this week's shade"
}

pub type Outcome = struck(Deal) | rejected(was_close: Bool)

pub fn reach(height: Height) -> Int { rope_length - height }

pub spec fn will_talk(neighbor: Neighbor, kingdom: Position) -> Bool {
  squares = 7 - kingdom.height
  neighbor.goodwill > 0
    and neighbor.rejections_this_week < 2
    and -squares <= neighbor.village.home.column - kingdom.center.column <= squares
    and -squares <= neighbor.village.home.row - kingdom.center.row <= squares
}

pub fn silence(neighbor: Neighbor, kingdom: Position) -> Silence? {
  claim (result is none) == will_talk(neighbor, kingdom)

  if not neighbor.uses_basket() { return :left_basket }
  if kingdom.center.steps_to(neighbor.village.home) > reach(kingdom.height) { return :out_of_reach }
  if neighbor.rejections_this_week >= max_rejections { return :walked_away }
  none
}

// With no `offer`, the kingdom pays what's asked.
pub fn pay(
  edit neighbor: Neighbor,
  edit treasury: Crowns,
  sky: Sky,
  terms: Terms,
  offer: Price?,
) -> Outcome {
  claim if fails {
    identical(neighbor, old neighbor) and treasury == old treasury
  }

  // Crowns are spent only on unpaid bushels, which are then marked as paid for.
  claim if succeeds {
    match result {
      :struck(deal) => 0 < deal.bushels <= (old neighbor).grievance()
        and neighbor.grievance() == (old neighbor).grievance() - deal.bushels
        and treasury == old treasury - deal.bushels * deal.price
      :rejected(_) => neighbor.ledger == old neighbor.ledger and treasury == old treasury
    }
  }

  // An offer that reaches the limit is taken, for as much of the grievance as the treasury covers.
  spec offered = min(offer else terms.opening, terms.opening)
  claim succeeds
    == (will_talk(old neighbor, sky.kingdom)
      and (old neighbor).grievance() > 0
      and offered <= old treasury)
  claim if succeeds { (result is :struck(_)) == (offered >= terms.limit) }
  claim if succeeds and result is :struck(deal) {
    deal.price == offered and (neighbor.grievance() == 0 or treasury < deal.price)
  }

  if silence(neighbor, sky.kingdom) is some(reason) { fail reason }
  if neighbor.grievance() == 0 { fail Obstacle.no_grievance }

  // A village takes no more than it asked, so a total typed in place of a price does no harm.
  price = min(offer else terms.opening, terms.opening)
  if price > treasury { fail Obstacle.empty_treasury }
  if price < terms.limit { return reject(edit neighbor, terms.limit - price) }

  deal = neighbor.compensate(price, budget: treasury)
  treasury -= deal.crowns()
  :struck(deal)
}

// With no `demand`, the kingdom takes what's offered.
pub fn sell(
  edit neighbor: Neighbor,
  edit treasury: Crowns,
  sky: Sky,
  terms: Terms,
  demand: Crowns?,
) -> Outcome {
  claim if fails {
    identical(neighbor, old neighbor) and treasury == old treasury
  }

  claim neighbor.ledger == old neighbor.ledger

  // A village pays only for bushels that it will really gain.
  claim if succeeds and result is :struck(deal) {
    0 < deal.bushels == neighbor.gain_under(sky)
      and neighbor.has_shade_this_week
      and treasury == old treasury + deal.bushels * deal.price
  }

  // A demand that's within the limit is met.
  spec demanded = demand else terms.opening
  claim succeeds
    == (will_talk(old neighbor, sky.kingdom)
      and not old neighbor.has_shade_this_week
      and (old neighbor).gain_under(sky) > 0)
  claim if succeeds {
    match result {
      :struck(deal) => deal.price == demanded <= terms.limit
      :rejected(_) => demanded > terms.limit and treasury == old treasury
    }
  }

  if silence(neighbor, sky.kingdom) is some(reason) { fail reason }
  if neighbor.has_shade_this_week { fail Obstacle.already_sold }

  deal = Deal { bushels: neighbor.gain_under(sky), price: demand else terms.opening }
  if deal.bushels <= 0 { fail Obstacle.nothing_to_gain }
  if deal.price > terms.limit { return reject(edit neighbor, deal.price - terms.limit) }

  neighbor.buy_shade(deal.bushels, gifted_crowns: deal.bushels * max(terms.opening - deal.price, 0))
  treasury += deal.crowns()
  :struck(deal)
}

fn reject(edit neighbor: Neighbor, missed_by: Int) -> Outcome {
  neighbor.reject_offer()
  :rejected(missed_by <= near_miss)
}
