// Looking around, and the seasons. The tests of each other subject have a file in play/.
import ./player { bare_fields, say, wait_for_harvest, weeks }

test "a look from elsewhere shows just what flying there does" {
  var game = Game.new(1, 2)
  for _ in 0..each(0, 6, 11, 19) { game.end_week() }
  (course, place, cost) =
    each(("H5 1", "H5 at height 1", 4), ("B2", "B2 at height 2", 5), ("4", "E7 at height 4", 4))
  looked = say(edit game, "look {course}")
  flown = say(edit game, "fly {course}")
  status = "Only looking. Flying to {place} takes {cost} power, and you have 8."
  expect looked == flown.cut_text("Over {place}.").0 + status
}

test "a kingdom that sits on the wheat all year is deserted" {
  var game = Game.new(1, 2)
  _ = say(edit game, "fly B3 1")
  expect wait_for_harvest(edit game).contains("Too few hands")
  expect game.is_over()
}

test "the survey shows that no rain fell beneath the kingdom" {
  var game = Game.new(1, 2)
  expect game.sky().weather == :rain
  expect say(edit game, "fly E2 1; next; survey").contains(" N9 [n6][n6][n6] Q9 ")
}

test "the manual can be read in any season" {
  var game = Game.new(1, 2)
  if each(false, true) { _ = wait_for_harvest(edit game) }
  expect say(edit game, "help") == manual.orders
  expect say(edit game, "rules") == manual.rules
}

test "in winter an order waits for spring, but one that can't be read is still told so" {
  var game = Game.new(1, 3)
  expect say(edit game, "{weeks(20)}; survey") == bare_fields
  expect say(edit game, "buy y 0")
    == "Give a count of bushels, a whole number of at least 1, as in buy Y 25."
  expect say(edit game, "pay y 0")
    == "A price is a whole number of crowns a bushel, and at least 1."
  expect say(edit game, "next").starts_with("== Year 2 of 3: May, week 1 of 20 ==")
}
