// Turns of phrase that several pages share.
import unicode/wrapping

const page_width = 79.0

pub fn crowns(amount: Int) -> Text {
  "{amount.with_commas()} {if amount == 1 { "crown" } else { "crowns" }}"
}

pub fn bushels(amount: Int) -> Text {
  "{amount.with_commas()} {if amount == 1 { "bushel" } else { "bushels" }}"
}

pub fn signed(number: Int) -> Text {
  if number > 0 { "+{number.with_commas()}" } else { number.with_commas() }
}

expect [-1000, 0, 1].map(signed) == ["-1,000", "0", "+1"]

pub fn paragraph(prose: Str) -> Text {
  wrapping.at_spaces(prose, page_width, word => F64(word.size)).join("\n")
}

// A row for a table.
pub fn figures(label: Str, numbers: [Int]) -> List<Text> {
  var row: List<Text> = [label]
  row + numbers.map(number => number.with_commas())
}
