// The state of a reign, and the orders that change it.
import random
import ./bargain { Crowns, Outcome }
import ./calendar { Week, last_week }
import ./flight { Flight }
import ./market { Price, Stance, max_mood }
import ./neighbor { Neighbor, Sky }
import ./shadow { Position }
import ./vale { Square, Village }
import ./weather { Weather }

const first_treasury = 2000
const over_the_mere = Position { center: Square { column: 4, row: 6 }, height: 2 }

pub type Ending = reign_complete

pub type Game {
  pub readonly seed: Int,
  pub readonly treasury: Crowns = first_treasury,
  pub readonly week: Week = 1,
  pub readonly year_weather: List<Weather>,
  pub readonly flight: Flight,
  pub readonly neighbors: List<Neighbor>,  // In the order of Village.all.
  pub readonly ending: Ending? = none,
}

pub fn Game.new(seed: Int) -> Game {
  Game {
    seed,
    year_weather: weather.for_year(seed, 1),
    flight: Flight.new(over_the_mere),
    neighbors: Village.all.map(village => Neighbor.new(village)),
  }
}

pub fn Game.sky(self) -> Sky {
  Sky { week: @week, weather: @year_weather[@week - 1], kingdom: @flight.position }
}

pub fn Game.neighbor(self, village: Village) -> read Neighbor { @neighbors[Int(village)] }

pub fn Game.grain_price(self) -> Price {
  market.grain_price(@neighbors.sum(neighbor => neighbor.farm.wheat_shortage()))
}

pub fn Game.stance(self, village: Village) -> Stance {
  // Moods take the seed's negative streams, since the weather has the positive ones.
  var rng = random.stream(@seed, -(@week * Village.all.size + Int(village)))
  market.stance(village, @grain_price(), @neighbor(village).goodwill, rng.between(0, max_mood))
}

pub fn Game.fly(edit self, target: Position) { @flight.fly(target) }

pub fn Game.pay(edit self, village: Village, offer: Price?) -> Outcome {
  sky = @sky()
  terms = @stance(village).damages
  outcome = bargain.pay(edit @neighbors[Int(village)], edit @treasury, sky, terms, offer)
  @flight.moor()
  outcome
}

pub fn Game.sell(edit self, village: Village, demand: Crowns?) -> Outcome {
  sky = @sky()
  terms = @stance(village).fee
  outcome = bargain.sell(edit @neighbors[Int(village)], edit @treasury, sky, terms, demand)
  @flight.moor()
  outcome
}

pub fn Game.end_week(edit self) {
  sky = @sky()
  for edit neighbor in @neighbors { neighbor.pass_week(sky) }
  @flight.pass_week()
  if @week < last_week { @week += 1 } else { @ending = :reign_complete }
}
