import ./helpers { square_at }

test "a course is a square, a height or both" {
  expect parse(each("fly F4 3", "  F 3 f4 ")) == :fly(Course { center: square_at("F4"), height: 3 })
  expect parse("fly 3") == :fly(Course { height: 3 })
  expect parse("look") == :look(Course {})
}

test "each mistake in a course is named" {
  expect parse(each("fly", "fly north", "fly 1 2", "look B2 C3", "fly Z9")) fails :bad_course
  expect parse(each("fly A5", "fly M5", "fly F1", "fly F9")) fails :bad_center
  expect parse(each("fly 0", "fly 5", "fly -1")) fails :bad_height
  expect parse(each("", "dance", "next week")) fails :unknown
}

test "a bargain names a village, and perhaps a price" {
  expect parse("pay Thorn") == :pay(:thorn, none)
  expect parse("s r 12") == :sell(:rushby, 12)
  expect parse("give yar") == :sell(:yarrow, 0)
  expect parse(each("pay", "sell york")) fails :bad_village
  expect parse(
    each("pay t 0", "sell t -4", "pay t 1.5", "sell t 99999999999999999999")
  ) fails :bad_price
}

test "a purchase names a village and a count" {
  expect parse(each("buy Yarrow 25", "B y 25", "b y +25", "b y 0000000000000000000000025"))
    == :buy(:yarrow, 25)
  expect parse(each("buy", "b y", "buy york 0", "buy 25 y")) fails :bad_count
  expect parse(
    "buy y {each("0", "-1", "2.5", "+", "ten", "-99999999999999999999")}"
  ) fails :bad_count
  expect parse("buy york 25") fails :bad_village
  expect parse("buy y 25 16") fails :unknown
}

test "unmoor takes no more words" {
  expect parse(each("unmoor", "u", " UNMOOR ")) == :unmoor
  expect parse(each("unmoor y", "u 1")) fails :unknown
}
