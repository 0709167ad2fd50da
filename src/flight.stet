// The kingdom's place in the sky, and the power that moves it.
import ./granary { Stock }
import ./shadow { Height, Position }

const max_power = 8
pub const bushels_per_power = 100  // Each time this many are aboard, one less can be stored.
pub const climb_cost = 2           // Crossing a square or sinking a level costs 1.
pub const unmoor_cost = 1

pub type Power = Int where 0 <= it <= max_power

pub type Flight {
  pub readonly position: Position,
  pub readonly power: Power,
  pub readonly is_moored: Bool = false,
}

pub type Refusal = short_of_power(needed: Int, held: Power) | moored | not_moored | shade_sold

pub fn power_limit(cargo: Stock) -> Power { max_power - cargo / bushels_per_power }

pub fn Flight.new(position: Position, cargo: Stock) -> Flight {
  Flight { position, power: power_limit(cargo) }
}

pub fn Flight.cost_to(self, target: Position) -> Int {
  // No move is free, and none gives power back.
  claim if target == @position { result == 0 } else { result > 0 }

  rise = target.height - @position.height
  @position.center.steps_to(target.center) + if rise > 0 { rise * climb_cost } else { -rise }
}

pub fn Flight.fly(edit self, target: Position) {
  claim succeeds == (not old @is_moored and (old self).cost_to(target) <= old @power)
  claim if succeeds {
    @position == target and @power == old @power - (old self).cost_to(target)
  }

  claim if fails { self == old self }

  if @is_moored { fail Refusal.moored }
  cost = @cost_to(target)
  if cost > @power { fail Refusal.short_of_power(cost, @power) }
  @power -= cost
  @position = target
}

pub fn Flight.moor(edit self) { @is_moored = true }

// A sale keeps the basket down, so that shade that has been sold can't be taken elsewhere.
pub fn Flight.unmoor(edit self, has_sold_shade: Bool) {
  if not @is_moored { fail Refusal.not_moored }
  if unmoor_cost > @power { fail Refusal.short_of_power(unmoor_cost, @power) }
  if has_sold_shade { fail Refusal.shade_sold }
  @power -= unmoor_cost
  @is_moored = false
}

// Power that can't be stored with this much grain aboard is lost.
pub fn Flight.weigh_down(edit self, cargo: Stock) { @power = min(@power, power_limit(cargo)) }

// The higher the kingdom, the more of its engines' work goes to holding it up.
pub table weekly_power(height: Height) -> Power {
  1    => 4
  2    => 3
  3    => 2
  else => 1
}

pub fn Flight.pass_week(edit self, cargo: Stock) {
  @is_moored = false
  @power = min(@power + weekly_power(@position.height), power_limit(cargo))
}
