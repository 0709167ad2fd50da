import ./pages { cells_of, crowns_in, table_of, table_of_crowns, this_year }
import ./player { say, wait_for_harvest, weeks }
import ./vale { Village }

test "a look from elsewhere shows just what flying there does" {
  var game = Game.new(1, 2)
  for _ in 0..each(0, 6, 11, 19) { game.end_week() }
  (course, place, cost) =
    each(("H5 1", "H5 at height 1", 4), ("B2", "B2 at height 2", 5), ("4", "E7 at height 4", 4))
  looked = say(edit game, "look {course}")
  flown = say(edit game, "fly {course}")
  status = "Only looking. Flying to {place} takes {cost} power, and you have 8."
  expect looked == flown.cut_text("Over {place}.").0 + status
}

test "a kingdom that sits on the wheat all year is deserted" {
  var game = Game.new(1, 2)
  _ = say(edit game, "fly B3 1")
  expect wait_for_harvest(edit game).contains("Too few hands")
  expect game.is_over()
}

test "the survey shows that no rain fell beneath the kingdom" {
  var game = Game.new(1, 2)
  expect game.sky().weather == :rain
  expect say(edit game, "fly E2 1; next; survey").contains(" N9 [n6][n6][n6] Q9 ")
}

test "the manual can be read in any season" {
  var game = Game.new(1, 2)
  if each(false, true) { _ = wait_for_harvest(edit game) }
  expect say(edit game, "help") == manual.orders
  expect say(edit game, "rules") == manual.rules
}

// Seed 10 has two long droughts. By week 16 they'd have killed Yarrow's pasture, but for the shade.
fn shading_yarrow_until_week_16() -> Game {
  var game = Game.new(10, 1)
  _ = say(edit game, "fly H5 1; {weeks(15)}")
  expect game.sky().weather == :drought
  game
}

test "shade can still be sold to a pasture that would have died without it" {
  var game = shading_yarrow_until_week_16()
  expect say(edit game, "sell yarrow").contains("Yarrow pays you")
}

test "a village doesn't blame a distant kingdom for the drought" {
  var game = shading_yarrow_until_week_16()
  goodwill = game.neighbor(:yarrow).goodwill
  _ = say(edit game, "fly L2; next")
  expect game.neighbor(:yarrow).goodwill == goodwill
}

test "the accounts list the summer's crowns, at the prices that were really paid" {
  var game = Game.new(1, 3)
  page = say(edit game, "{weeks(6)}; fly H5 1; sell y 10; pay n 14; {weeks(14)}")
  expect table_of_crowns(page) == """
    Treasury in spring                   2,000
    Shade sold                            +730
    Claims paid early                      -42
    Grain bought ahead                       0
    Rents                              +20,000
    Claims, at the market price of 23   -5,060
    Grain                              -17,609
    Crowns left                             19
    """
}

test "gifts, rejected offers and orders that can't be obeyed add nothing to the accounts" {
  var game = Game.new(1, 3)
  page = say(edit game, "{weeks(6)}; fly H5 1; sell y 99; give y; sell y; pay n 1; {weeks(14)}")
  expect crowns_in(page) == "2,000; 0; 0; 0; +20,000; -5,060; -16,920; 20"
}

test "too high an offer and a part payment are listed at what they cost, even in the last week" {
  var game = Game.new(1, 3)
  page = say(edit game, "{weeks(19)}; pay y 99; pay r; next")
  expect crowns_in(page) == "2,000; 0; -1,978; 0; +20,000; -4,324; -15,686; 12"
}

test "a year's accounts open with what the last year's left, and list only its own sales" {
  var game = Game.new(1, 3)
  _ = say(edit game, "fly E8 1; {weeks(6)}; fly H5 1; sell y; next; sell y; next; fly E8 1")
  expect crowns_in(say(edit game, weeks(12))) == "2,000; +1,248; 0; 0; +20,000; -2,442; -20,790; 16"

  _ = say(edit game, "{weeks(5)}; fly H5 1; sell y; next; fly E8 1")
  expect crowns_in(say(edit game, weeks(15))) == "16; +600; 0; 0; +18,880; -2,550; -16,925; 21"
}

test "an advance that ends up as credit is listed when it's paid, and not again when it's used" {
  var game = Game.new(1, 3)
  _ = say(edit game, "{weeks(5)}; pay y; next; fly H5 1; sell y; next; sell y; next; fly E7 1")
  first = say(edit game, weeks(12))
  expect crowns_in(first) == "2,000; +1,256; -368; 0; +20,000; -3,404; -19,478; 6"
  expect first.contains("Yarrow credits you with 23 bushels")

  second = say(edit game, weeks(21))
  [_, _, _, prepaid, ..] = cells_of(second, "Yarrow") else panic("short row")
  expect prepaid == "23"
  expect crowns_in(second) == "6; 0; 0; 0; +16,560; -5,200; -11,361; 5"
  expect second.contains("Too few hands") and game.is_over()
}

test "villages with the same price are bought from in alphabetical order" {
  var game = Game.new(1, 3)
  page = say(edit game, weeks(20))
  expect crowns_in(page) == "2,000; 0; 0; 0; +20,000; -6,302; -15,686; 12"
  expect page.lines().has("Grain      For sale  Price  Bought  Crowns  Goodwill  Uses the basket")
  expect page.lines().has("Quarle          389     23     389   8,947        60  yes")
  expect page.lines().has("Thorn           393     23     293   6,739        60  yes")
}

fn dying_lines(page: Str) -> List<Text> {
  page.lines().filter(line => line.contains("dying field")).map(line => "{line}")
}

fn dying(village: Village, year: Str) -> Text {
  "{village.title} has a dying field, so its year will stand at {year} after this week."
}

test "a year that's about to jump is announced under the table, for the place shown" {
  var game = Game.new(10, 3)
  expect dying_lines(say(edit game, "{weeks(13)}; fly G6 1; next")).is_empty()

  page = say(edit game, "next")
  expect dying_lines(page) == [dying(:rushby, "-90"), dying(:yarrow, "-66")]
  expect table_of(page, "Village").lines()[6..].join("\n") == dying_lines(page).join("\n")
  expect dying_lines(say(edit game, "look H5 1")) == [dying(:rushby, "-89"), dying(:yarrow, "-40")]

  after = say(edit game, "next")
  expect this_year(after) == "-23; 0; -90; -4; -66"
  expect dying_lines(after) == [dying(:rushby, "-97")]
}

test "a flight announces the jumps for the place where it ends" {
  var game = Game.new(10, 3)
  expect dying_lines(say(edit game, "{weeks(13)}; fly G6 1; {weeks(2)}; fly H5 1"))
    == [dying(:rushby, "-89"), dying(:yarrow, "-40")]
}

test "a jump in a village's favor is announced too, even if the village won't talk" {
  var game = Game.new(7, 3)
  expect dying_lines(say(edit game, "fly L8 1; {weeks(18)}")).has(dying(:thorn, "+23"))

  page = say(edit game, "pay t 1; pay t 1; look")
  expect page.contains("(walked away)") and dying_lines(page).has(dying(:thorn, "+23"))
}
