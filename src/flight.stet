// The kingdom's place in the sky, and the power that moves it.
import ./granary { Stock }
import ./shadow { Height, Position }

const max_power = 8
pub const bushels_per_power = 100  // Each time this many are aboard, one less can be stored.
pub const climb_cost = 2           // Crossing a square or sinking a level costs 1.
pub const unmoor_cost = 1

pub type Power = Int where 0 <= it <= max_power

// What holds the kingdom in place. The basket can be hauled up, but shade that has been sold or
// given stays where it is until the week ends.
pub type Mooring = free | by_basket | by_shade

pub type Flight {
  pub readonly position: Position,
  pub readonly power: Power,
  pub readonly mooring: Mooring = :free,
}

pub type Refusal = short_of_power(needed: Int, held: Power) | moored | not_moored | shade_sold

pub fn power_limit(cargo: Stock) -> Power { max_power - cargo / bushels_per_power }

pub fn Flight.new(position: Position, cargo: Stock) -> Flight {
  Flight { position, power: power_limit(cargo) }
}

pub fn Flight.is_moored(self) -> Bool { @mooring != :free }

pub fn Flight.cost_to(self, target: Position) -> Int {
  // No move is free, and none gives power back.
  claim if target == @position { result == 0 } else { result > 0 }

  rise = target.height - @position.height
  @position.center.steps_to(target.center) + if rise > 0 { rise * climb_cost } else { -rise }
}

pub fn Flight.fly(edit self, target: Position) {
  claim succeeds == (old @mooring == :free and (old self).cost_to(target) <= old @power)
  claim if succeeds {
    @position == target and @power == old @power - (old self).cost_to(target)
  }

  claim if fails { self == old self }

  if @mooring == :by_shade { fail Refusal.shade_sold }
  if @mooring == :by_basket { fail Refusal.moored }
  cost = @cost_to(target)
  if cost > @power { fail Refusal.short_of_power(cost, @power) }
  @power -= cost
  @position = target
}

pub fn Flight.moor(edit self) {
  if @mooring == :free { @mooring = :by_basket }
}

pub fn Flight.hold_shade(edit self) { @mooring = :by_shade }

pub fn Flight.unmoor(edit self) {
  if @mooring == :free { fail Refusal.not_moored }
  if unmoor_cost > @power { fail Refusal.short_of_power(unmoor_cost, @power) }
  if @mooring == :by_shade { fail Refusal.shade_sold }
  @power -= unmoor_cost
  @mooring = :free
}

// Power that can't be stored with this much grain aboard is lost.
pub fn Flight.weigh_down(edit self, cargo: Stock) { @power = min(@power, power_limit(cargo)) }

// The higher the kingdom, the more of its engines' work goes to holding it up.
pub table weekly_power(height: Height) -> Power {
  1    => 4
  2    => 3
  3    => 2
  else => 1
}

pub fn Flight.pass_week(edit self, cargo: Stock) {
  @mooring = :free
  @power = min(@power + weekly_power(@position.height), power_limit(cargo))
}
