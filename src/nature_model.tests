// A slow, plain version of the sun, the shadow and the crops. It takes only types from the game, so
// that a slip in one of the game's rules or numbers isn't repeated here.
import ./calendar { Week }
import ./crops { Plot }
import ./shadow { Cover, Position }
import ./vale { Crop, Square }
import ./weather { Weather }

// The shadow of a pole ten units tall at 52 degrees north, for each week. These were worked out
// apart from the game, from the sun's altitude and azimuth at noon and at three.
pub const noon_north = [7, 7, 6, 6, 6, 5, 5, 5, 6, 6, 6, 7, 7, 8, 8, 9, 10, 11, 13, 14]
pub const afternoon_north = [6, 5, 5, 4, 4, 4, 4, 4, 4, 4, 5, 5, 6, 6, 7, 8, 9, 11, 13, 15]
pub const afternoon_east = [11, 10, 10, 9, 9, 9, 9, 9, 9, 9, 10, 10, 11, 11, 12, 13, 14, 15, 16, 18]

// Follows a ray to the sun from ten points across a column or a row, and counts those that hit the
// kingdom. Distances are in twentieths of a square, so that no ray grazes its edge.
fn blocked_rays(line: Int, kingdom_line: Int, tenths_toward_sun: Int) -> Int {
  var blocked = 0
  for offset in -9..=9 by 2 {
    overhead = line * 20 + offset + tenths_toward_sun * 2
    if -30 < overhead - kingdom_line * 20 < 30 { blocked += 1 }
  }

  blocked
}

pub fn cover(kingdom: Position, square: Square, week: Week) -> Cover {
  morning = (-afternoon_east[week - 1], afternoon_north[week - 1])
  noon = (0, noon_north[week - 1])
  afternoon = (afternoon_east[week - 1], afternoon_north[week - 1])
  center = kingdom.center

  var blocked = 0
  for (east, north) in [morning, noon, noon, afternoon] {
    blocked += blocked_rays(square.column, center.column, -east * kingdom.height)
      * blocked_rays(square.row, center.row, north * kingdom.height)
  }

  is_beneath = (square.column - center.column).abs() < 2 and (square.row - center.row).abs() < 2
  Cover { shade: blocked / 4, is_beneath }
}

pub fn sown(crop: Crop) -> Plot { Plot { crop, moisture: 70, tenths: 1000 } }

// What a week of full shade spoils, in tenths of a bushel.
table shade_harm(crop: Crop, week: Week, weather: Weather) -> Int {
  :wheat   | 1..=6  | _        => 25
  :wheat   | 7..=12 | _        => 60
  :wheat   | _      | _        => 140
  :pasture | _      | :drought => 0
  :pasture | _      | _        => 20
}

pub fn grown(plot: Plot, week: Week, weather: Weather, above: Cover) -> Plot {
  (rainfall, drying, sunshine) = match weather {
    :fair => (0, 12, 100)
    :drought => (0, 22, 100)
    :rain => (40, 4, 40)
    :hail => (25, 4, 40)
  }

  var moisture: Int = plot.moisture - drying * (200 - above.shade) / 200
  if not above.is_beneath { moisture += rainfall }
  moisture = moisture.clamp(0, 100)

  var tenths: Int = plot.tenths
  tenths -= shade_harm(plot.crop, week, weather) * above.shade * sunshine / 10_000
  if moisture < 40 { tenths -= 40 - moisture }
  if plot.crop == :pasture and weather == :drought and above.shade < 50 {
    tenths -= 100 - 2 * above.shade
  }

  if plot.crop == :wheat and weather == :hail and not above.is_beneath and week >= 7 {
    tenths -= if week >= 13 { 130 } else { 80 }
  }

  Plot { crop: plot.crop, moisture, tenths: max(tenths, 0) }
}
