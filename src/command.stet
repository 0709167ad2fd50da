// Reads the lines that the player types.
import ./shadow { Center, Height, Position }
import ./vale { Square }

// A part that's left out stays as it is.
pub data Course { center: Center? = none, height: Height? = none }

pub fn Course.from(self, start: Position) -> Position {
  Position { center: @center else start.center, height: @height else start.height }
}

pub type Command = look(Course) | fly(Course) | next | help | quit

pub table Mistake | message: Str {
  unknown         | "The court doesn't understand. Type help for the orders it knows."
  bad_course      | "Give a square, a height or both, as in F4, 3 or F4 3."
  bad_center      | "The kingdom must stay over the vale, with its center from B2 to L8."
  bad_height      | "Heights run from 1 to 4."
}

pub fn parse(line: Str) -> Command {
  lowered = line.lower_ascii()
  words = lowered.words().list()
  match words {
    ["look" | "l", ..] => :look(parse_course(words[1..]))
    ["fly" | "f"] => fail Mistake.bad_course
    ["fly" | "f", ..] => :fly(parse_course(words[1..]))
    ["next" | "n"] => :next
    ["help" | "h" | "?"] => :help
    ["quit"] => :quit
    else => fail Mistake.unknown
  }
}

fn parse_course(words: [Str]) -> Course {
  var course = Course {}
  for word in words {
    if word.to_int() is some(number) and course.height is none {
      height = Height.of(number) else fail Mistake.bad_height
      course.height = height
    } else if Square.from_label(word) is some(square) and course.center is none {
      center = Center.of(square) else fail Mistake.bad_center
      course.center = center
    } else {
      fail Mistake.bad_course
    }
  }

  course
}
