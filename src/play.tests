// Types each line, and returns the reply to the last.
fn say(edit game: Game, lines: Str) -> Text {
  var text = ""
  for line in lines.split(';') { text = respond(edit game, line).text }
  text
}

test "bargaining moors the kingdom for the rest of the week" {
  var game = Game.new(1, 2)
  expect say(edit game, "fly B3 1; next; pay nettlebed").contains("You pay Nettlebed")
  expect say(edit game, "fly C3").contains("moored")
  expect say(edit game, "next; fly C3").contains("Over C3")
}

test "a bargain that can't be opened doesn't moor the kingdom" {
  var game = Game.new(1, 2)
  expect say(edit game, "pay rushby") == "That village has no grievance to pay."
  expect say(edit game, "pay thorn").contains("beyond the basket's reach")
  expect say(edit game, "fly F7").contains("Over F7")
}

test "a village offers to buy shade in a drought" {
  var game = Game.new(1, 2)
  while game.sky().weather != :drought { game.end_week() }
  expect say(edit game, "fly E2 1").contains("offers 8 each")
  expect say(edit game, "sell n 99").contains("wrapped around a nettle")
  expect say(edit game, "sell n").contains("Nettlebed pays you")
}

test "a look from elsewhere shows just what flying there does" {
  var game = Game.new(1, 2)
  for _ in 0..each(0, 6, 11, 19) { game.end_week() }
  (course, place, cost) =
    each(("H5 1", "H5 at height 1", 4), ("B2", "B2 at height 2", 5), ("4", "E7 at height 4", 4))
  looked = say(edit game, "look {course}")
  flown = say(edit game, "fly {course}")
  status = "Only looking. Flying to {place} takes {cost} power, and you have 8."
  expect looked == flown.cut_text("Over {place}.").0 + status
}

test "any offer for shade moors the kingdom, though it can still look elsewhere" {
  var game = Game.new(1, 2)
  while game.sky().weather != :drought { game.end_week() }
  offer = each("sell n", "sell n 99", "give n")
  expect say(edit game, "fly E2 1; {offer}; {each("fly F2", "fly 2")}").contains("moored")
  expect say(edit game, "look F2").ends_with("from F2 at height 1. You're moored until next week.")
  expect say(edit game, "next").contains("Over E2 at height 1.")
}

fn wait_for_harvest(edit game: Game) -> Text {
  var text = ""
  while game.accounts is none { text = say(edit game, "next") }
  text
}

test "the accounts show who has left the basket, and a village that's paid returns in spring" {
  var game = Game.new(7, 2), insulted = ""
  while game.neighbor(:yarrow).uses_basket() and game.week < 20 {
    for line in ["next", "pay yarrow 1", "pay yarrow 1"] { insulted += say(edit game, line) }
  }

  expect insulted.replace("\n", " ").count("Yarrow has left the basket.") == 1

  accounts = wait_for_harvest(edit game)
  expect accounts.lines().any(line => line.starts_with("Yarrow") and line.ends_with("NO"))
  expect accounts.lines().any(line => line.starts_with("Quarle") and line.ends_with("yes"))
  expect say(edit game, each("fly F5", "pay yarrow", "sell rushby", "look")) == winter
  expect say(edit game, "next").contains("Year 2 of 2: May, week 1")
  expect game.neighbor(:yarrow).uses_basket()
}

test "a kingdom that sits on the wheat all year is deserted" {
  var game = Game.new(1, 2)
  _ = say(edit game, "fly B3 1")
  expect wait_for_harvest(edit game).contains("Too few hands")
  expect game.is_over()
}

test "the survey shows that no rain fell beneath the kingdom" {
  var game = Game.new(1, 2)
  expect game.sky().weather == :rain
  expect say(edit game, "fly E2 1; next; survey").contains(" N9 [n6][n6][n6] Q9 ")
}

test "the manual can be read in any season" {
  var game = Game.new(1, 2)
  if each(false, true) { _ = wait_for_harvest(edit game) }
  expect say(edit game, "help") == manual.orders
  expect say(edit game, "rules") == manual.rules
}

// Seed 10 has two long droughts. By week 16 they'd have killed Yarrow's pasture, but for the shade.
fn shading_yarrow_until_week_16() -> Game {
  var game = Game.new(10, 1)
  _ = say(edit game, "fly H5 1" + "; next".repeat(15))
  expect game.sky().weather == :drought
  game
}

test "shade can still be sold to a pasture that would have died without it" {
  var game = shading_yarrow_until_week_16()
  expect say(edit game, "sell yarrow").contains("Yarrow pays you")
}

test "a village doesn't blame a distant kingdom for the drought" {
  var game = shading_yarrow_until_week_16()
  goodwill = game.neighbor(:yarrow).goodwill
  _ = say(edit game, "fly L2; next")
  expect game.neighbor(:yarrow).goodwill == goodwill
}
