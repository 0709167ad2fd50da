// Rules about one order that follows another. Each function plays the orders on a copy of the game,
// and is proved to return true. They're here for those proofs, and the game never calls them.
part of game

// Two purchases in a row cost just what one of their total does, and are allowed just when it is.
// So it's the same for any number of parts.
pub fn splitting_changes_no_cost(game: Game, village: Village, first: Count, then: Count) -> Bool {
  require game.season is :summer

  claim result

  var whole = copy game, split = copy game
  at_once: Int? = some(whole.buy(village, first + then)) catch _ { none }
  in_parts: Int? = some(split.buy(village, first) + split.buy(village, then)) catch _ { none }
  at_once == in_parts
}
