// Draws the vale, with the kingdom and its shadow.
import ./shadow { Percent, Position }
import ./sun { Sun }
import ./vale { Ground, Square, column_letter, columns, rows }

// There's a line for each row of the map.
const legend: List<Text> = [
  "N   wheat, by the",
  "    village's initial",
  "n   pasture",
  "@   the village",
  "~ ^ water, moor",
  "[ ] beneath you",
  ".   thin shade",
  ":   half shade",
  "#   deep shade",
]

fn ground_mark(ground: Ground) -> u8 {
  match ground {
    :field(village, :wheat) => village.letter
    :field(village, :pasture) => village.letter.lower_ascii()
    :houses => '@'
    :water => '~'
    :moor => '^'
  }
}

table shade_mark(shade: Percent) -> Char {
  0       => ' '
  1..=33  => '.'
  34..=66 => ':'
  else    => '#'
}

pub fn draw(kingdom: Position, sun: Sun) -> Text {
  var heading = ""
  for column in 0..columns { heading.add("   {column_letter(column)}") }

  var picture = "{heading}\n"
  for row in 0..rows {
    picture.add("{row + 1} ")
    for column in 0..columns {
      square = Square { column, row }
      cover = kingdom.cover(square, sun)
      marks = "{Char(ground_mark(square.ground()))}{shade_mark(cover.shade)}"
      picture.add(if cover.is_beneath { "[{marks}]" } else { " {marks} " })
    }

    picture.add(" | {legend[row]}\n")
  }

  picture
}
