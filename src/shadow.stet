// What the kingdom keeps from each square: sunlight where its shadow falls, and rain beneath it.
import ./sun { Sun }
import ./vale { Square, columns, rows }

pub const max_height = 4
const width_tenths = 30  // The kingdom is three squares on a side.

pub type Height = Int where 1 <= it <= max_height
pub type Percent = Int where 0 <= it <= 100

// The whole kingdom has to be over the vale, so its center stays off the outermost squares.
pub type Center = Square where 1 <= it.column < columns - 1 and 1 <= it.row < rows - 1

pub data Position { center: Center, height: Height }

// `shade` is the share of the day's sunlight that a square loses.
pub data Cover { shade: Percent, is_beneath: Bool }

pub const open_sky = Cover { shade: 0, is_beneath: false }

// How many tenths of a square's width are in a shadow whose middle is so many tenths away.
fn overlap(distance: Int) -> Int {
  claim 0 <= result <= 10

  max(0, min(5, distance + width_tenths / 2) - max(-5, distance - width_tenths / 2))
}

// How much of the square is dark while the sun throws shadows this far east and north.
fn Position.darkens(self, square: Square, east: Int, north: Int) -> Percent {
  across = overlap((@center.column - square.column) * 10 + east * @height)
  along = overlap((@center.row - square.row) * 10 - north * @height)
  across * along
}

pub fn Position.is_over(self, square: Square) -> Bool { @center.steps_to(square) <= 1 }

pub fn Position.cover(self, square: Square, sun: Sun) -> Cover {
  // Rain is blocked on the nine squares under the kingdom, whatever its height and the sun.
  claim result.is_beneath
    == (-1 <= square.column - @center.column <= 1 and -1 <= square.row - @center.row <= 1)

  // The sun is in the south, so nothing south of the kingdom is ever shaded.
  claim if square.row > @center.row + 1 { result.shade == 0 }

  morning = @darkens(square, -sun.slanting.sideways, sun.slanting.north)
  noon = @darkens(square, 0, sun.noon.north)
  afternoon = @darkens(square, sun.slanting.sideways, sun.slanting.north)

  // The hours around noon bring half of the day's light.
  Cover { shade: (morning + 2 * noon + afternoon) / 4, is_beneath: @is_over(square) }
}
