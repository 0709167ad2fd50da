test "a square's label reads back" (square: Square) {
  expect Square.from_label(square.label()) == square
}

test "a label outside the vale is refused" {
  expect Square.from_label(each("", "A", "A0", "A10", "N1", "11", "é")) is none
}

test "each village has its houses, eleven wheat fields and eight pastures" {
  village = each(Village.all)
  expect village.home.ground() == :houses
  expect all_squares().count(square => square.ground() == :field(village, :wheat)) == 11
  expect all_squares().count(square => square.ground() == :field(village, :pasture)) == 8
}

test "the villages are in alphabetical order, which settles who is paid or sells first" {
  expect Village.all.map(village => village.title).is_sorted()
}
