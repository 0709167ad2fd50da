// Reads the lines that the player types.
import ./bargain { Crowns }
import ./granary { Count }
import ./prices { Price }
import ./shadow { Center, Height, Position }
import ./vale { Square, Village }

// A part that's left out stays as it is.
pub data Course { center: Center? = none, height: Height? = none }

pub fn Course.from(self, start: Position) -> Position {
  Position { center: @center else start.center, height: @height else start.height }
}

pub type Command =
  | look(Course)
  | fly(Course)
  | pay(Village, Price?)
  | sell(Village, Crowns?)
  | buy(Village, Count)
  | unmoor
  | market
  | survey
  | next
  | rules
  | help
  | quit

pub table Mistake | message: Str {
  unknown         | "The court doesn't understand. Type help for the orders it knows."
  bad_course      | "Give a square, a height or both, as in F4, 3 or F4 3."
  bad_center      | "The kingdom must stay over the vale, with its center from B2 to L8."
  bad_height      | "Heights run from 1 to 4."
  bad_village     | "Name one village: Nettlebed, Quarle, Rushby, Thorn or Yarrow."
  bad_price       | "A price is a whole number of crowns a bushel, and at least 1."
  bad_count       | "Give a count of bushels, a whole number of at least 1, as in buy Y 25."
}

pub fn parse(line: Str) -> Command {
  lowered = line.lower_ascii()
  words = lowered.words().list()
  match words {
    ["look" | "l", ..] => :look(parse_course(words[1..]))
    ["fly" | "f"] => fail Mistake.bad_course
    ["fly" | "f", ..] => :fly(parse_course(words[1..]))
    ["pay" | "p", name] => :pay(parse_village(name), none)
    ["pay" | "p", name, price] => :pay(parse_village(name), parse_price(price))
    ["sell" | "s", name] => :sell(parse_village(name), none)
    ["sell" | "s", name, price] => :sell(parse_village(name), parse_price(price))
    ["give" | "g", name] => :sell(parse_village(name), 0)
    ["pay" | "p" | "sell" | "s" | "give" | "g"] => fail Mistake.bad_village
    ["buy" | "b"] | ["buy" | "b", _] => fail Mistake.bad_count
    ["buy" | "b", name, bushels] => {
      count = parse_count(bushels)  // A bad count is the first thing to be refused.
      :buy(parse_village(name), count)
    }
    ["unmoor" | "u"] => :unmoor
    ["market" | "m"] => :market
    ["survey"] => :survey
    ["rules"] => :rules
    ["next" | "n"] => :next
    ["help" | "h" | "?"] => :help
    ["quit"] => :quit
    else => fail Mistake.unknown
  }
}

// Any beginning of a name will do, since each village has its own initial.
fn parse_village(word: Str) -> Village {
  Village.all.first_where(village => village.name.starts_with(word)) else fail Mistake.bad_village
}

fn parse_price(word: Str) -> Price {
  number = word.to_int() else fail Mistake.bad_price
  Price.of(number) else fail Mistake.bad_price
}

fn parse_count(word: Str) -> Count {
  if word.to_int() is some(number) { return Count.of(number) else fail Mistake.bad_count }

  // A whole number that's too long for an Int is still a count, and is refused as the largest is.
  digits = word.trim_prefix("+")
  if digits.is_empty() or not digits.bytes.all(byte => byte.is_digit()) { fail Mistake.bad_count }
  Int.max_value()
}

fn parse_course(words: [Str]) -> Course {
  var course = Course {}
  for word in words {
    if word.to_int() is some(number) and course.height is none {
      height = Height.of(number) else fail Mistake.bad_height
      course.height = height
    } else if Square.from_label(word) is some(square) and course.center is none {
      center = Center.of(square) else fail Mistake.bad_center
      course.center = center
    } else {
      fail Mistake.bad_course
    }
  }

  course
}
