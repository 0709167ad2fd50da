// The state of a reign, and the orders that change it.
import ./calendar { Week, last_week }
import ./flight { Flight }
import ./neighbor { Neighbor, Sky }
import ./shadow { Position }
import ./vale { Square, Village }
import ./weather { Weather }

const over_the_mere = Position { center: Square { column: 4, row: 6 }, height: 2 }

pub type Ending = reign_complete

pub type Game {
  pub readonly week: Week = 1,
  pub readonly year_weather: List<Weather>,
  pub readonly flight: Flight,
  pub readonly neighbors: List<Neighbor>,  // In the order of Village.all.
  pub readonly ending: Ending? = none,
}

pub fn Game.new(seed: Int) -> Game {
  Game {
    year_weather: weather.for_year(seed, 1),
    flight: Flight.new(over_the_mere),
    neighbors: Village.all.map(village => Neighbor.new(village)),
  }
}

pub fn Game.sky(self) -> Sky {
  Sky { week: @week, weather: @year_weather[@week - 1], kingdom: @flight.position }
}

pub fn Game.fly(edit self, target: Position) { @flight.fly(target) }

pub fn Game.end_week(edit self) {
  sky = @sky()
  for edit neighbor in @neighbors { neighbor.pass_week(sky) }
  @flight.recharge()
  if @week < last_week { @week += 1 } else { @ending = :reign_complete }
}
