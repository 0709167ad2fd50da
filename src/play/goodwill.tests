// Haggling, and how goodwill is won and lost.
import ../basket_view
import ../game { Game }
import ../pages { cells_of }
import ../player { bare_fields, hear, say, wait_for_harvest, weeks }
import ../vale { Village }

fn grievance_and_goodwill(game: Game, village: Village) -> (Int, Int) {
  (game.neighbor(village).grievance(), game.neighbor(village).goodwill)
}

test "a village offers to buy shade in a drought" {
  var game = Game.new(1, 2)
  while game.sky().weather != :drought { game.end_week() }
  expect say(edit game, "fly E2 1").contains("offers 8 each")
  expect say(edit game, "sell n 99").contains("wrapped around a nettle")
  expect say(edit game, "sell n").contains("Nettlebed pays you")
}

test "an aggrieved village pays for every saved bushel, even those that make good its loss" {
  var game = Game.new(14, 3)
  _ = say(edit game, "fly B8 3; {weeks(15)}")
  expect grievance_and_goodwill(game, :rushby) == (71, 11)
  expect hear(edit game, "sell r")
    .contains("Rushby pays you 1,030 crowns for 103 bushels at 10. Goodwill 15,")

  [_, year, grievance, goodwill, _] =
    cells_of(say(edit game, "next"), "Rushby") else panic("short row")
  expect year == "+32" and grievance == "0" and goodwill == "15"
}

test "shade sold cheap earns goodwill, but a small gift earns none" {
  var game = Game.new(1, 3)
  expect cells_of(say(edit game, "{weeks(6)}; fly H5 1"), "Yarrow")
    == ["+73", "-28", "28", "56", "asks 16, offers 8 each"]
  expect hear(edit game, "sell y 1")
    .contains("Yarrow pays you 73 crowns for 73 bushels at 1. Goodwill 75,")

  expect game.neighbor(:nettlebed).goodwill == 60
  expect hear(edit game, "give n").contains("You save Nettlebed 2 bushels as a gift. Goodwill 60,")
}

test "each payment's goodwill is rounded down by itself" {
  var weekly = Game.new(1, 3)
  for _ in 0..6 { _ = say(edit weekly, "next; pay r") }
  expect (weekly.neighbor(:rushby).goodwill, weekly.treasury) == (56, 1520)

  var at_once = Game.new(1, 3)
  expect hear(edit at_once, "{weeks(6)}; pay r")
    .ends_with("You pay Rushby 480 crowns for 30 bushels at 16. Goodwill 57, treasury 1,520.")
}

test "two rejected offers end a village's talks for the week, wherever they were made from" {
  var game = Game.new(1, 3)
  expect hear(edit game, "{weeks(6)}; fly H5 1; sell y 30").ends_with("Yarrow will walk away.")
  expect say(edit game, "u; fly H4").contains("Over H4")

  expect hear(edit game, "sell y 30").ends_with("Yarrow won't bargain again this week.")
  expect say(edit game, "u; fly H5").contains("Over H5 at height 1. Power 0/8")
  expect game.neighbor(:yarrow).goodwill == 50
  for line in ["sell y", "buy y 1", "pay y", "give y"] {
    expect say(edit game, line) == "That village has heard enough offers for one week."
  }
}

test "the warning before a last offer says when it would drive the village from the basket" {
  var game = Game.new(1, 3)
  _ = say(edit game, "fly H2 1; {weeks(9)}")
  expect game.neighbor(:quarle).goodwill == 4
  expect hear(edit game, "pay q 1").ends_with(
    "One more such offer, and Quarle will leave the basket, and sell you none of this year's grain."
  )
  expect hear(edit game, "pay q 1").ends_with(basket_view.departure(:quarle))
  expect not game.neighbor(:quarle).uses_basket()
}

test "a week's goodwill goes by the smaller of the grievance before it and after it" {
  var game = Game.new(1, 3)
  _ = say(edit game, "{weeks(6)}; fly H5 1")
  expect grievance_and_goodwill(game, :yarrow) == (28, 56)
  expect grievance_and_goodwill(game, :rushby) == (30, 55)

  _ = say(edit game, "next")
  expect grievance_and_goodwill(game, :yarrow) == (0, 56)
  expect grievance_and_goodwill(game, :rushby) == (32, 54)
}

test "a village stays in the basket when the week makes good its whole loss" {
  var game = Game.new(7, 3)
  expect say(edit game, "fly L8 1; {weeks(18)}").contains("Thorn            +48        -31")
  expect not say(edit game, "next").contains("Thorn has left")
  expect game.neighbor(:thorn).grievance() == 0
}

test "a week that makes good a village's loss leaves it even its last point of goodwill" {
  var game = Game.new(7, 3)
  _ = say(edit game, "fly L8 1; {weeks(18)}")
  expect grievance_and_goodwill(game, :thorn) == (31, 7)
  expect hear(edit game, "pay t 1").ends_with("One more such offer, and Thorn will walk away.")
  expect game.neighbor(:thorn).goodwill == 4
  expect hear(edit game, "pay t 1").ends_with("Thorn won't bargain again this week.")
  expect game.neighbor(:thorn).goodwill == 1

  expect not say(edit game, "next").contains("Thorn has left")
  expect grievance_and_goodwill(game, :thorn) == (0, 1)
}

test "the accounts show who has left the basket, and a village that's paid returns in spring" {
  var game = Game.new(7, 2), insulted = ""
  while game.neighbor(:yarrow).uses_basket() and game.week < 20 {
    for line in ["next", "pay yarrow 1", "pay yarrow 1"] { insulted += hear(edit game, line) }
  }

  expect insulted.count("Yarrow has left the basket.") == 1

  accounts = wait_for_harvest(edit game)
  expect accounts.lines().any(line => line.starts_with("Yarrow") and line.ends_with("NO"))
  expect accounts.lines().any(line => line.starts_with("Quarle") and line.ends_with("yes"))
  expect say(edit game, each("fly F5", "pay yarrow", "sell rushby", "buy q 1", "market", "look"))
    == bare_fields
  expect say(edit game, "next").contains("Year 2 of 2: May, week 1")
  expect game.neighbor(:yarrow).uses_basket()
}
