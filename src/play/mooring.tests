// What moors the kingdom, and when it can haul up the basket and fly on.
import ../command { Mistake }
import ../game { Game }
import ../pages { this_year }
import ../player { bare_fields, hear, say, weeks }

const basket_down = "The basket is down, so the kingdom is moored. Type unmoor to haul it up."
const already_up = "The basket is already up."
const held_by_shade = "Shade that you've sold or given keeps the kingdom moored until next week."

test "bargaining moors the kingdom, and the next week finds it free" {
  var game = Game.new(1, 2)
  expect say(edit game, "fly B3 1; next; pay nettlebed").contains("You pay Nettlebed")
  expect say(edit game, "fly C3").contains("moored")
  expect say(edit game, "next; fly C3").contains("Over C3")
}

test "a bargain that can't be opened doesn't moor the kingdom" {
  var game = Game.new(1, 2)
  expect say(edit game, "pay rushby") == "That village has no grievance to pay."
  expect say(edit game, "pay thorn").contains("beyond the basket's reach")
  expect say(edit game, "fly F7").contains("Over F7")
}

test "any offer for shade moors the kingdom, though it can still look elsewhere" {
  var game = Game.new(1, 2)
  while game.sky().weather != :drought { game.end_week() }
  (offer, release) =
    each(("sell n", "next week"), ("sell n 99", "you unmoor"), ("give n", "next week"))
  expect say(edit game, "fly E2 1; {offer}; {each("fly F2", "fly 2")}").contains("moored")
  expect say(edit game, "look F2").ends_with("from F2 at height 1. You're moored until {release}.")
  expect say(edit game, "next").contains("Over E2 at height 1.")
}

test "hauling up the basket lets the kingdom fly on, until the next purchase moors it again" {
  var game = Game.new(1, 3)
  expect say(edit game, "buy y 25; fly G6") == basket_down
  expect say(edit game, "unmoor") == "The basket is up. Power 7/8."
  expect say(edit game, "fly G6").contains("Over G6 at height 2. Power 5/8")
  expect say(edit game, "buy t 10").contains("for 160 crowns")
  expect say(edit game, "fly F6") == basket_down
  expect say(edit game, "u") == "The basket is up. Power 4/8."
  expect say(edit game, "buy y 5").ends_with("for 90 crowns.\nGranary 40/400, treasury 1,330.")
}

test "after a payment the kingdom can fly on to a drought, and crops grow where it ends the week" {
  var game = Game.new(1, 3)
  expect hear(edit game, "{weeks(6)}; pay n").contains("Nettlebed 48 crowns")
  expect say(edit game, "u; fly H5 1").contains("Power 3/8")
  expect hear(edit game, "sell y").contains("584 crowns for 73 bushels")

  page = say(edit game, "next")
  expect page.contains("week 8 of 20")
  expect page.contains("Power 7/8") and page.contains("Treasury 2,536 crowns")
  expect this_year(page) == "-1; -6; -32; 0; +45"
}

test "a basket that's up is said to be, whatever the power, and one that's down takes 1 to haul" {
  var game = Game.new(1, 3)
  expect say(edit game, "u") == already_up
  expect say(edit game, "look").contains("Power 8/8")
  expect say(edit game, "fly I7 4").contains("Power 0/8")
  expect say(edit game, "u") == already_up
  expect say(edit game, "buy y 1; u") == "That takes 1 power, and you have 0."
}

test "with no power the kingdom can still fly to where it is, and once moored is told to unmoor" {
  var game = Game.new(1, 3)
  page = say(edit game, "fly I7 4")
  expect page.contains("Over I7 at height 4. Power 0/8")
  expect say(edit game, "fly I7") == page

  expect say(edit game, "buy y 1; fly I6") == basket_down
  expect say(edit game, "look I6")
    .ends_with("Only looking from I6 at height 4. You're moored until you unmoor.")
}

test "the basket is hauled up with the power that the grain has left" {
  var game = Game.new(1, 3)
  expect say(edit game, "buy n 25; buy q 25; buy r 25; buy y 25; u")
    == "The basket is up. Power 6/7."
  expect say(edit game, "u") == already_up
  expect say(edit game, "fly H7 4") == "That takes 7 power, and you have 6."
}

test "unmoor isn't understood with more words, and waits for spring like any other order" {
  var game = Game.new(1, 3)
  expect say(edit game, "unmoor y") == Mistake.unknown.message
  expect say(edit game, "{weeks(20)}; unmoor") == bare_fields
  expect say(edit game, "unmoor y") == Mistake.unknown.message
}

test "shade that's sold or given keeps the basket down, at no cost, for just that week" {
  var game = Game.new(1, 3)
  deals = each("sell y", "give y", "sell y; pay n; buy y 1", "sell y 30; sell y")
  expect say(edit game, "{weeks(6)}; fly H5 1; {deals}; u") == held_by_shade
  expect say(edit game, "fly H4") == held_by_shade
  expect say(edit game, "look").contains("Over H5 at height 1. Power 4/8")
  expect say(edit game, "next; buy y 1; u") == "The basket is up. Power 7/8."
}

test "a lack of power to haul the basket is told of before a sale of shade" {
  var game = Game.new(1, 3)
  _ = say(edit game, "{weeks(6)}; fly H5 1" + "; buy y 1; u".repeat(4))
  expect say(edit game, "sell y").contains("Yarrow pays you")
  expect say(edit game, "u") == "That takes 1 power, and you have 0."
}
