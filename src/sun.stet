// Where the sun throws a shadow, through the day and through the season.
import ./calendar { Week, last_week }

const latitude_degrees = 52.0
const axial_tilt_degrees = 23.44
const midsummer_week = 7
const weeks_in_year = 48.0  // Every month has four.
const degrees_per_hour = 15.0

pub type Tenths = Int where 0 <= it <= 20

// How far a shadow falls from its caster, in tenths of a square for each level of height.
// `sideways` is to the west in the morning, and to the east in the afternoon.
pub data Throw { sideways: Tenths, north: Tenths }

// `slanting` is the throw at nine in the morning and at three in the afternoon.
pub data Sun { noon: Throw, slanting: Throw }

fn throw_at(week: Week, hours_from_noon: F64) -> Throw {
  year_angle = (360.0 * F64(week - midsummer_week) / weeks_in_year).to_radians()
  declination = (axial_tilt_degrees * year_angle.cos()).to_radians()
  hour_angle = (degrees_per_hour * hours_from_noon).to_radians()
  latitude = latitude_degrees.to_radians()

  // The direction of the sun, as seen from the ground.
  meridian = declination.cos() * hour_angle.cos()
  up = latitude.sin() * declination.sin() + latitude.cos() * meridian
  south = latitude.sin() * meridian - latitude.cos() * declination.sin()
  sideways = declination.cos() * hour_angle.sin()
  Throw { sideways: in_tenths(sideways / up), north: in_tenths(south / up) }
}

fn in_tenths(squares: F64) -> Tenths {
  (squares * 10.0).round().to_int() else panic("the sun is up from nine to three")
}

const almanac: List<Sun> = List.filled_by(last_week, at => {
  Sun { noon: throw_at(at + 1, 0.0), slanting: throw_at(at + 1, 3.0) }
})

pub fn Sun.in_week(week: Week) -> Sun { almanac[week - 1] }

// At 52 degrees north, the noon sun stands 61 degrees high at midsummer, and 38 at the equinox.
expect Sun.in_week(7).noon == Throw { sideways: 0, north: 5 }
expect Sun.in_week(19).noon == Throw { sideways: 0, north: 13 }

// At the equinox, the tip of a shadow runs due east all day.
expect Sun.in_week(19).slanting == Throw { sideways: 16, north: 13 }
