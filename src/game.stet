// The state of a reign, and the orders that change it.
import random
import ./bargain { Crowns, Outcome, will_talk }
import ./calendar { Week, last_week }
import ./flight { Flight }
import ./harvest { Accounts, Households, bushels_per_household }
import ./market { Price, Stance, max_mood }
import ./neighbor { Neighbor, Sky }
import ./shadow { Position }
import ./vale { Square, Village }
import ./weather { Weather }

pub const first_households = 250
pub const fewest_households = 150  // It takes this many to keep the kingdom in the air.
const first_treasury = 2000
const over_the_mere = Position { center: Square { column: 4, row: 6 }, height: 2 }

pub type Years = Int where it >= 1

pub type Game {
  pub readonly seed: Int,
  pub readonly treasury: Crowns = first_treasury,
  pub readonly households: Households = first_households,
  pub readonly years: Years,
  pub readonly year: Years = 1,
  pub readonly week: Week = 1,
  pub readonly year_weather: List<Weather>,
  pub readonly flight: Flight,
  pub readonly neighbors: List<Neighbor>,   // In the order of Village.all.
  pub readonly accounts: Accounts? = none,  // These are here from harvest until spring.
}
  claim @neighbors.size == Village.all.size
  claim every at, neighbor in @neighbors { Int(neighbor.village) == at }

pub fn Game.new(seed: Int, years: Years) -> Game {
  Game {
    seed,
    years,
    year_weather: weather.for_year(seed, 1),
    flight: Flight.new(over_the_mere),
    neighbors: Village.all.map(village => Neighbor.new(village)),
  }
}

pub fn Game.sky(self) -> Sky {
  Sky { week: @week, weather: @year_weather[@week - 1], kingdom: @flight.position }
}

pub fn Game.neighbor(self, village: Village) -> read Neighbor { @neighbors[Int(village)] }

pub fn Game.grain_price(self) -> Price {
  market.grain_price(@neighbors.sum(neighbor => neighbor.farm.wheat_shortage()))
}

pub fn Game.stance(self, village: Village) -> Stance {
  // Moods take the seed's negative streams, since the weather has the positive ones.
  var rng = random.stream(@seed, -((@year * last_week + @week) * Village.all.size + Int(village)))
  market.stance(village, @grain_price(), @neighbor(village).goodwill, rng.between(0, max_mood))
}

pub fn Game.fly(edit self, target: Position) { @flight.fly(target) }

pub fn Game.pay(edit self, village: Village, offer: Price?) -> Outcome {
  // A village accepts its own terms, which are the market price, and never takes more.
  spec before = (old self).neighbor(village)
  spec asked = (old self).grain_price()
  claim if will_talk(before, old @flight.position)
      and before.grievance() > 0
      and asked <= old @treasury
      and (offer else asked) >= asked {
    succeeds and result is :struck(deal) and deal.price == asked
  }

  claim if succeeds and result is :struck(deal) { 1 <= deal.price <= asked }

  sky = @sky()
  terms = @stance(village).damages
  outcome = bargain.pay(edit @neighbors[Int(village)], edit @treasury, sky, terms, offer)
  @flight.moor()
  outcome
}

pub fn Game.sell(edit self, village: Village, demand: Crowns?) -> Outcome {
  // A village accepts its own terms, which are half the market price, and never pays over that
  // price.
  spec before = (old self).neighbor(village)
  spec offered = (old self).grain_price() / 2
  claim if will_talk(before, old @flight.position)
      and not before.has_bought_this_week
      and before.gain_under((old self).sky()) > 0
      and (demand else offered) <= offered {
    succeeds and result is :struck(deal) and deal.price == (demand else offered)
  }

  claim if succeeds and result is :struck(deal) { 0 <= deal.price <= (old self).grain_price() }

  sky = @sky()
  terms = @stance(village).fee
  outcome = bargain.sell(edit @neighbors[Int(village)], edit @treasury, sky, terms, demand)
  @flight.moor()
  outcome
}

pub fn Game.end_week(edit self) {
  require @accounts is none

  sky = @sky()
  for edit neighbor in @neighbors { neighbor.pass_week(sky) }
  @flight.pass_week()
  if @week < last_week { @week += 1 } else { @reap() }
}

fn Game.reap(edit self) {
  accounts = harvest.reckon(@neighbors, @grain_price(), @treasury, @households)
  @neighbors = accounts.neighbors
  @treasury = accounts.closing
  @households = accounts.bread_bought() / bushels_per_household
  @accounts = accounts
}

pub fn Game.is_deserted(self) -> Bool { @households < fewest_households }

pub fn Game.is_over(self) -> Bool {
  @accounts is not none and (@year == @years or @is_deserted())
}

pub fn Game.begin_year(edit self) {
  require @accounts is not none

  @year += 1
  @week = 1
  @year_weather = weather.for_year(@seed, @year)
  @flight = Flight.new(@flight.position)
  @accounts = none
  for edit neighbor in @neighbors { neighbor.begin_year() }
}
