// A village, and how it stands with the kingdom.
//
// The claims spell out their own numbers, so that a slip in a constant can't change them too. Here
// 6 and 20 are the spoiled and the unpaid bushels that cost a point of goodwill.
import ./calendar { Week }
import ./farm { Farm }
import ./ledger { Ledger }
import ./prices { Goodwill, Price }
import ./shadow { Position }
import ./vale { Village }
import ./weather { Weather }

pub const max_rejections = 2   // After this many in a week, a village walks away from the bargain.
const forgiving_goodwill = 25  // A village that has been paid in full begins a year with no less.
const smallest_jump = 5        // In bushels. A year that strays by less isn't remarked on.

// What goodwill is lost and won by.
const rejection_offense = 3
const spoiled_bushels_per_point = 6
const unpaid_bushels_per_point = 20  // This is lost again for each week that they stay unpaid.
const paid_bushels_per_point = 12
const saved_bushels_per_point = 25
const gifted_crowns_per_point = 30

// All that a week holds over the fields.
pub data Sky { week: Week, weather: Weather, kingdom: Position }

// Bushels that were paid for, in either direction.
pub data Deal { bushels: Int, price: Int }

pub fn Deal.crowns(self) -> Int { @bushels * @price }

pub type Neighbor {
  pub readonly village: Village,
  pub readonly farm: Farm,
  pub readonly ledger: Ledger = Ledger.new(),
  pub readonly goodwill: Goodwill = 60,
  pub readonly rejections_this_week: Int = 0,
  pub readonly has_shade_this_week: Bool = false,
  pub readonly sold_ahead: Size = 0,  // Bushels of old grain, sold to the kingdom this year.
}

pub fn Neighbor.new(village: Village) -> Neighbor { Neighbor { village, farm: Farm.sown(village) } }

pub fn Neighbor.uses_basket(self) -> Bool { @goodwill > 0 }

// The claims of past years, and what the standing crop has lost.
pub spec fn Neighbor.lost_so_far(self) -> Int { @ledger.claimed + @farm.loss() }

pub spec fn Neighbor.owed(self) -> Int { max(@lost_so_far() - @ledger.paid, 0) }

// The lost bushels that haven't been paid for.
pub fn Neighbor.grievance(self) -> Int {
  claim result == @owed()

  @ledger.unpaid(@farm.loss())
}

pub fn Neighbor.credit(self) -> Int {
  claim result == max(@ledger.paid - @lost_so_far(), 0)

  @ledger.credit(@farm.loss())
}

// The bushels that a week under this sky would save, less those that it would spoil.
pub fn Neighbor.gain_under(self, sky: Sky) -> Int {
  // The kingdom gets the credit and the blame for what it does, and not for what the weather does.
  // Rounding to whole bushels can add or take one.
  spec by_cover = @farm.saved_by_cover(sky.week, sky.weather, sky.kingdom)
  claim result <= by_cover + @farm.worth_of_damp() + 1
  claim result >= by_cover - @farm.cost_of_dryness() - 1

  // Until a field is dying, it's just what the week adds to the year's gain.
  claim @farm.has_dying_field()
    or result == @farm.grown(sky.week, sky.weather, sky.kingdom).gain() - @farm.gain()

  lost = @farm.harvest() - @farm.grown(sky.week, sky.weather, sky.kingdom).harvest()
  @farm.at_risk(sky.week, sky.weather) - lost
}

// Where the year's gain will stand after a week under this sky, if that's far from where the week's
// own gain would put it.
pub fn Neighbor.jump_under(self, sky: Sky) -> Int? {
  spec after = @farm.grown(sky.week, sky.weather, sky.kingdom).gain()
  claim (result is none) == (-4 <= after - @farm.gain() - @gain_under(sky) <= 4)

  // Only a dying field does that.
  claim if result is some(year) { year == after and @farm.has_dying_field() }

  year = @farm.grown(sky.week, sky.weather, sky.kingdom).gain()
  if (year - @farm.gain() - @gain_under(sky)).abs() >= smallest_jump { year } else { none }
}

// A village that has left the basket can't be won back this way.
fn Neighbor.sway(edit self, points: Int) {
  if @uses_basket() { @goodwill = (@goodwill + points).clamp(0, 100) }
}

// Takes payment for as much of the grievance as `budget` covers.
pub fn Neighbor.compensate(edit self, price: Price, budget: Int) -> Deal {
  require budget >= 0

  claim result.price == price and result.bushels == min((old self).grievance(), budget / price)
  claim 0 <= result.crowns() <= budget

  // Each bushel that's paid for comes off the grievance, so it can't be paid for again.
  claim @grievance() == (old self).grievance() - result.bushels
  claim @ledger.paid == old @ledger.paid + result.bushels

  // No payment takes the bushels ever paid for past those that this village has lost.
  claim result.bushels == 0 or @ledger.paid <= old @ledger.claimed + (old @farm).loss()

  bushels = @ledger.pay(@farm.loss(), at_most: budget / price)
  @sway(bushels / paid_bushels_per_point)
  Deal { bushels, price }
}

// `gifted_crowns` is how much less the village pays than it offered to.
pub fn Neighbor.buy_shade(edit self, saved_bushels: Int, gifted_crowns: Int) {
  @has_shade_this_week = true
  @sway(saved_bushels / saved_bushels_per_point + gifted_crowns / gifted_crowns_per_point)
}

pub fn Neighbor.sell_ahead(edit self, bushels: Size) { @sold_ahead += bushels }

// It has sold this much old grain since it was `before`, and is otherwise just as it was.
pub spec fn Neighbor.has_only_sold(self, before: Neighbor, bushels: Int) -> Bool {
  @sold_ahead == before.sold_ahead + bushels
    and self == Neighbor { ..before, sold_ahead: @sold_ahead }
}

pub fn Neighbor.is_one_rejection_from_leaving(self) -> Bool { @goodwill <= rejection_offense }

pub fn Neighbor.reject_offer(edit self) {
  // A rejection drives a village from the basket just when that was foretold.
  claim @uses_basket() == not (old self).is_one_rejection_from_leaving()

  @rejections_this_week += 1
  @sway(-rejection_offense)
}

pub fn Neighbor.pass_week(edit self, sky: Sky) {
  // The week does what was foretold, and no payment is forgotten.
  claim (old @farm).has_dying_field()
    or @farm.gain() == (old @farm).gain() + (old self).gain_under(sky)
  claim @farm == (old @farm).grown(sky.week, sky.weather, sky.kingdom)
  claim @ledger == old @ledger

  // Talks begin afresh.
  claim @rejections_this_week == 0 and not @has_shade_this_week

  // A village minds only what the week spoils, and what it was owed both before it and after.
  spec for_spoiling = max(-(old self).gain_under(sky), 0) / 6
  claim @goodwill == max(old @goodwill - for_spoiling - min((old self).owed(), @owed()) / 20, 0)

  spoiled = max(-@gain_under(sky), 0)
  owed_before = @grievance()
  @farm = @farm.grown(sky.week, sky.weather, sky.kingdom)
  unpaid = min(owed_before, @grievance())
  @sway(-(spoiled / spoiled_bushels_per_point + unpaid / unpaid_bushels_per_point))
  @rejections_this_week = 0
  @has_shade_this_week = false
}

pub fn Neighbor.after_week(self, sky: Sky) -> Neighbor {
  var after = copy self
  after.pass_week(sky)
  after
}

pub fn Neighbor.begin_year(edit self) {
  // The harvest's loss is entered once, and what's owed is neither more nor less for that.
  claim @ledger.claimed == old @ledger.claimed + (old @farm).loss()
  claim @ledger.paid == old @ledger.paid
  claim @grievance() == (old self).grievance()

  @ledger.enter_claim(@farm.loss())
  @farm = Farm.sown(@village)
  @sold_ahead = 0
  if @grievance() == 0 { @goodwill = max(@goodwill, forgiving_goodwill) }
}
