// A village, and how it stands with the kingdom.
import ./calendar { Week }
import ./farm { Farm }
import ./shadow { Position }
import ./vale { Village }
import ./weather { Weather }

// All that a week holds over the fields.
pub data Sky { week: Week, weather: Weather, kingdom: Position }

pub type Neighbor { pub readonly village: Village, pub readonly farm: Farm }

pub fn Neighbor.new(village: Village) -> Neighbor { Neighbor { village, farm: Farm.sown(village) } }

// The bushels that a week under this sky would save, less those that it would spoil.
pub fn Neighbor.gain_under(self, sky: Sky) -> Int {
  @farm.grown(sky.week, sky.weather, sky.kingdom).gain() - @farm.gain()
}

pub fn Neighbor.pass_week(edit self, sky: Sky) {
  // The week does what was foretold.
  claim @farm.gain() == (old @farm).gain() + (old self).gain_under(sky)

  @farm = @farm.grown(sky.week, sky.weather, sky.kingdom)
}
