// Types each line, and returns the reply to the last.
fn say(edit game: Game, lines: Str) -> Text {
  var text = ""
  for line in lines.split(';') { text = respond(edit game, line).text }
  text
}

test "bargaining moors the kingdom for the rest of the week" {
  var game = Game.new(1)
  expect say(edit game, "fly B3 1; next; pay nettlebed").contains("You pay Nettlebed")
  expect say(edit game, "fly C3").contains("moored")
  expect say(edit game, "next; fly C3").contains("Over C3")
}

test "a bargain that can't be opened doesn't moor the kingdom" {
  var game = Game.new(1)
  expect say(edit game, "pay rushby") == "That village has no grievance to pay."
  expect say(edit game, "pay thorn").contains("beyond the basket's reach")
  expect say(edit game, "fly F7").contains("Over F7")
}

test "a village offers to buy shade in a drought" {
  var game = Game.new(1)
  expect say(edit game, "fly E2 1; next; next; next").contains("offers 8 each")
  expect say(edit game, "sell n 99").contains("wrapped around a nettle")
  expect say(edit game, "sell n").contains("Nettlebed pays you")
}
