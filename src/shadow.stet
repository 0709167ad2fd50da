// What the kingdom keeps from each square: sunlight where its shadow falls, and rain beneath it.
import ./sun { Sun }
import ./vale { Square, columns, rows }

pub const max_height = 4
const width_tenths = 30  // The kingdom is three squares on a side.

pub type Height = Int where 1 <= it <= max_height
pub type Percent = Int where 0 <= it <= 100

// The whole kingdom has to be over the vale, so its center stays off the outermost squares.
pub type Center = Square where 1 <= it.column < columns - 1 and 1 <= it.row < rows - 1

pub data Position { center: Center, height: Height }

// `shade` is the share of the day's sunlight that a square loses.
pub data Cover { shade: Percent, is_beneath: Bool }

pub const open_sky = Cover { shade: 0, is_beneath: false }

// How many tenths of a square's width are in a shadow whose middle is so many tenths away.
fn overlap(distance: Int) -> Int {
  claim 0 <= result <= 10

  max(0, min(5, distance + width_tenths / 2) - max(-5, distance - width_tenths / 2))
}

// How much of the square is dark while the sun throws shadows this far east and north.
fn Position.darkens(self, square: Square, east: Int, north: Int) -> Percent {
  claim result == dark_patches(self, square, east, north)

  across = overlap((@center.column - square.column) * 10 + east * @height)
  along = overlap((@center.row - square.row) * 10 - north * @height)
  across * along
}

pub fn Position.is_over(self, square: Square) -> Bool { @center.steps_to(square) <= 1 }

// Cut a column or a row into ten strips. These are the ones from which a line to the sun meets the
// kingdom, if that's over `center` and its shadow is thrown `shift` strips east or south.
spec fn dark_strips(line: Int, center: Int, shift: Int) -> Int {
  spec first = (center - 1 - line) * 10 + shift
  claim result == max(min(first + 30, 10) - max(first, 0), 0)

  range_list(0, 10)
    .count(strip => (center - 1) * 10 <= line * 10 + strip - shift < (center + 2) * 10)
}

// How many of a square's hundred patches can't see the sun.
spec fn dark_patches(kingdom: Position, square: Square, east: Int, north: Int) -> Int {
  dark_strips(square.column, kingdom.center.column, east * kingdom.height)
    * dark_strips(square.row, kingdom.center.row, -north * kingdom.height)
}

pub fn Position.cover(self, square: Square, sun: Sun) -> Cover {
  // Rain is blocked on the nine squares under the kingdom, whatever its height and the sun.
  claim result.is_beneath
    == (-1 <= square.column - @center.column <= 1 and -1 <= square.row - @center.row <= 1)

  // Shade is the share of the square that can't see the sun, with noon counted twice.
  claim result.shade
    == (
      dark_patches(self, square, -sun.slanting.sideways, sun.slanting.north)
        + 2 * dark_patches(self, square, 0, sun.noon.north)
        + dark_patches(self, square, sun.slanting.sideways, sun.slanting.north)
    ) / 4

  // No height escapes the tax: the square in the middle of the noon shadow loses half its light.
  claim if square.column == @center.column
      and square.row == @center.row - (sun.noon.north * @height + 5) / 10 {
    result.shade >= 50
  }

  // The sun is in the south, so nothing south of the kingdom is ever shaded.
  claim if square.row > @center.row + 1 { result.shade == 0 }

  morning = @darkens(square, -sun.slanting.sideways, sun.slanting.north)
  noon = @darkens(square, 0, sun.noon.north)
  afternoon = @darkens(square, sun.slanting.sideways, sun.slanting.north)

  // The hours around noon bring half of the day's light.
  Cover { shade: (morning + 2 * noon + afternoon) / 4, is_beneath: @is_over(square) }
}

// No village is worse off for where it lies. A shadow has one shape wherever the kingdom goes, and
// is the same to the east as to the west.
pub proof fn shadow_follows_kingdom(
  one: Position,
  near_one: Square,
  other: Position,
  near_other: Square,
  sun: Sun,
) {
  require one.height == other.height
  require near_one.row - one.center.row == near_other.row - other.center.row
  require (near_one.column - one.center.column).abs()
    == (near_other.column - other.center.column).abs()

  claim one.cover(near_one, sun) == other.cover(near_other, sun)
}
