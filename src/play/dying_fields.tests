// Fields that the weather is about to kill, and the line that warns of a jump in a village's year.
import ../game { Game }
import ../pages { table_of, this_year }
import ../player { say, weeks }
import ../vale { Village }

fn dying_lines(page: Str) -> List<Text> {
  page.lines().filter(line => line.contains("dying field")).map(line => "{line}")
}

fn dying(village: Village, year: Str) -> Text {
  "{village.title} has a dying field, so its year will stand at {year} after this week."
}

// Seed 10 has two long droughts. By week 16 they'd have killed Yarrow's pasture, but for the shade.
fn shading_yarrow_until_week_16() -> Game {
  var game = Game.new(10, 1)
  _ = say(edit game, "fly H5 1; {weeks(15)}")
  expect game.sky().weather == :drought
  game
}

test "shade can still be sold to a pasture that would have died without it" {
  var game = shading_yarrow_until_week_16()
  expect say(edit game, "sell yarrow").contains("Yarrow pays you")
}

test "a village doesn't blame a distant kingdom for the drought" {
  var game = shading_yarrow_until_week_16()
  goodwill = game.neighbor(:yarrow).goodwill
  _ = say(edit game, "fly L2; next")
  expect game.neighbor(:yarrow).goodwill == goodwill
}

test "a year that's about to jump is announced under the table, for the place shown" {
  var game = Game.new(10, 3)
  expect dying_lines(say(edit game, "{weeks(13)}; fly G6 1; next")).is_empty()

  page = say(edit game, "next")
  expect dying_lines(page) == [dying(:rushby, "-90"), dying(:yarrow, "-66")]
  expect table_of(page, "Village").lines()[6..].join("\n") == dying_lines(page).join("\n")
  expect dying_lines(say(edit game, "look H5 1")) == [dying(:rushby, "-89"), dying(:yarrow, "-40")]

  after = say(edit game, "next")
  expect this_year(after) == "-23; 0; -90; -4; -66"
  expect dying_lines(after) == [dying(:rushby, "-97")]
}

test "a flight announces the jumps for the place where it ends" {
  var game = Game.new(10, 3)
  expect dying_lines(say(edit game, "{weeks(13)}; fly G6 1; {weeks(2)}; fly H5 1"))
    == [dying(:rushby, "-89"), dying(:yarrow, "-40")]
}

test "a jump in a village's favor is announced too, even if the village won't talk" {
  var game = Game.new(7, 3)
  expect dying_lines(say(edit game, "fly L8 1; {weeks(18)}")).has(dying(:thorn, "+23"))

  page = say(edit game, "pay t 1; pay t 1; look")
  expect page.contains("(walked away)") and dying_lines(page).has(dying(:thorn, "+23"))
}
