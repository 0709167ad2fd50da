// The land below the kingdom: its squares, its villages and who grows what where.

pub const columns = 13
pub const rows = 9

pub type Column = Int where 0 <= it < columns  // Counted from the west.
pub type Row = Int where 0 <= it < rows        // Counted from the north.
pub data Square { column: Column, row: Row }

pub type Crop = wheat | pasture

pub table Village | title: Str  | letter: u8 | home: Square {
  nettlebed       | "Nettlebed" | 'N'        | Square { column: 2, row: 1 }
  quarle          | "Quarle"    | 'Q'        | Square { column: 9, row: 1 }
  rushby          | "Rushby"    | 'R'        | Square { column: 1, row: 5 }
  thorn           | "Thorn"     | 'T'        | Square { column: 11, row: 5 }
  yarrow          | "Yarrow"    | 'Y'        | Square { column: 7, row: 6 }
}

pub type Ground = field(Village, Crop) | houses | water | moor

// A village's capital letter is its wheat, and its small letter is its pasture.
const layout: List<Text> = [
  "NNNnnnQQQQqqq",
  "NN@nnnQQQ@qqq",
  "NNNNnn^QQQQqq",
  "rrrNNYyyyTTTT",
  "rrrRYYyyyTTTT",
  "r@rR~~Yyytt@T",
  "RRR~~~Y@YtttT",
  "RRR^~~YYYtttT",
  "RRR^^~YY^^^^^",
]

pub fn Square.ground(self) -> Ground {
  mark = layout[@row][@column]
  for village in Village.all {
    if mark == village.letter { return :field(village, :wheat) }
    if mark == village.letter.lower_ascii() { return :field(village, :pasture) }
  }

  match mark {
    '@' => :houses
    '~' => :water
    '^' => :moor
    else => panic("the layout has an unknown mark")
  }
}

pub fn all_squares() -> List<Square> {
  List.filled_by(columns * rows, at => Square { column: at % columns, row: at / columns })
}

// A diagonal step counts as one.
pub fn Square.steps_to(self, other: Square) -> Int {
  max((@column - other.column).abs(), (@row - other.row).abs())
}

pub fn column_letter(column: Column) -> Char { Char('A' + u8(column)) }

pub fn Square.label(self) -> Text { "{column_letter(@column)}{@row + 1}" }

// Reads a label such as "F4" or "f4".
pub fn Square.from_label(label: Str) -> Square? {
  [letter, digit] = label.bytes else return none
  column = try Column.of(Int(letter.lower_ascii()) - 'a')
  row = try Row.of(Int(digit) - '1')
  Square { column, row }
}
