// Plays the game by typing at it, and has the replies that several subjects' tests expect.
import ./game { Game }
import ./pages { unwrapped }
import ./play

pub const bare_fields = "The fields are bare. Type next for spring."

// The last line of the market's page, when it has a figure.
pub fn figure(price: Int) -> Text {
  "\nEveryone eats if grain is at most {price} at harvest, as things stand."
}

// Types each of the orders, which are separated by semicolons, and returns the reply to the last.
pub fn say(edit game: Game, orders: Str) -> Text {
  var text = ""
  for line in orders.split(';') { text = play.respond(edit game, line).text }
  text
}

// Like `say`, with the reply on a single line.
pub fn hear(edit game: Game, orders: Str) -> Text { unwrapped(say(edit game, orders)) }

// The orders that let this many weeks pass.
pub fn weeks(count: Size) -> Text { List.filled(count, "next").join("; ") }

pub fn wait_for_harvest(edit game: Game) -> Text {
  var text = ""
  while game.season is :summer { text = say(edit game, "next") }
  text
}
