// Rules about one order that follows another. Each function plays the orders on a copy of the game,
// and is proved to return true. They're here for those proofs, and the game never calls them.
part of game

// Two purchases in a row cost just what one of their total does, and are allowed just when it is.
// So it's the same for any number of parts.
pub fn splitting_changes_no_cost(game: Game, village: Village, first: Count, then: Count) -> Bool {
  require game.season is :summer

  claim result

  var whole = copy game, split = copy game
  at_once: Int? = some(whole.buy(village, first + then)) catch _ { none }
  in_parts: Int? = some(split.buy(village, first) + split.buy(village, then)) catch _ { none }
  at_once == in_parts
}

// "This year" moves by just "This week", unless a field is dying. Either way it ends up where it
// was said to jump, or else within 4 of the two columns' sum.
pub fn page_foretells_the_year(game: Game, village: Village) -> ProofOnly<Bool> {
  require game.season is :summer

  claim result

  before = game.neighbor(village)
  sum = before.farm.gain() + before.gain_under(game.sky())
  jump = before.jump_under(game.sky())
  var next = copy game
  next.end_week()

  year = next.neighbor(village).farm.gain()
  is_as_told = if jump is some(told) { year == told } else { -4 <= year - sum <= 4 }
  proof_only(is_as_told and (year == sum or before.farm.has_dying_field()))
}

// The harvest offers just the bushels that the market showed in the last week. Everyone eats just
// when the market had a figure and the price is no higher.
pub fn market_foretells_the_harvest(game: Game) -> Bool {
  require game.season is :summer and game.week == 20 and game.households >= 150

  claim result

  told = game.outlook()
  var next = copy game
  next.end_week()

  :winter(accounts) = next.season else return false
  is_affordable = told.highest_price is some(most) and accounts.grain_price <= most
  spec sellers = game.neighbors_at_weeks_end()
  prove told.highest_price == outlook.highest_price(sellers, game.summer, game.households)
  prove (next.households == game.households) == accounts.has_bread_for(game.households)
  proof outlook.figure_decides(sellers, accounts.grain_price, game.summer, game.households)
  accounts.lots.sum(lot => lot.bushels) == told.for_sale
    and (next.households == game.households) == is_affordable
}
