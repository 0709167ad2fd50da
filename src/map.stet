// Draws the vale, with the kingdom and either its shadow or the state of the soil.
import ./farm { Field }
import ./shadow { Percent, Position }
import ./sun { Sun }
import ./vale { Ground, Square, column_letter, columns, rows }

// With either of the legends below, this makes a line for each row of the map.
const ground_legend: List<Text> = [
  "N   wheat, by the",
  "    village's initial",
  "n   pasture",
  "@   the village",
  "~ ^ water, moor",
  "[ ] beneath you",
]

const shade_legend: List<Text> = [".   thin shade", ":   half shade", "#   deep shade"]
const soil_legend: List<Text> = ["0-3 thirsty soil", "4-6 moist soil", "7-9 wet soil"]

fn ground_mark(ground: Ground) -> u8 {
  match ground {
    :field(village, :wheat) => village.letter
    :field(village, :pasture) => village.letter.lower_ascii()
    :houses => '@'
    :water => '~'
    :moor => '^'
  }
}

// Half shade is what the rules say will save a pasture from a drought.
table shade_mark(shade: Percent) -> Char {
  0       => ' '
  1..=49  => '.'
  50..=66 => ':'
  else    => '#'
}

pub fn of_shade(kingdom: Position, sun: Sun) -> Text {
  draw(kingdom, shade_legend, square => shade_mark(kingdom.cover(square, sun).shade))
}

pub fn of_soil(kingdom: Position, fields: [Field]) -> Text {
  draw(kingdom, soil_legend, square => {
    field = fields.first_where(each => each.square == square) else return ' '
    Char('0' + u8(min(field.real.moisture / 10, 9)))
  })
}

fn draw(kingdom: Position, mark_legend: [Text], mark: fn(Square) -> Char) -> Text {
  var heading = ""
  for column in 0..columns { heading.add("   {column_letter(column)}") }

  legend = ground_legend + mark_legend
  var picture = "{heading}\n"
  for row in 0..rows {
    picture.add("{row + 1} ")
    for column in 0..columns {
      square = Square { column, row }
      marks = "{Char(ground_mark(square.ground()))}{mark(square)}"
      picture.add(if kingdom.is_over(square) { "[{marks}]" } else { " {marks} " })
    }

    picture.add(" | {legend[row]}\n")
  }

  picture
}
