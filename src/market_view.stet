// The market's page: what old grain costs, and whether a harvest would feed the kingdom.
import unicode
import ./bargain
import ./game { Game }
import ./granary
import ./neighbor { Neighbor }
import ./outlook { Outlook }
import ./prices { plenty_price }

pub fn page(game: Game) -> Text {
  var rows: List<List<Text>> = [["Village", "Sold you this year", "Next bushel"]]
  for neighbor in game.neighbors {
    rows.push([neighbor.village.title, "{neighbor.sold_ahead}", next_bushel(game, neighbor)])
  }

  ahead = game.outlook()
  "{unicode.format_table(rows, [:left, :right])}\n{totals(ahead)}\n{verdict(ahead)}"
}

fn next_bushel(game: Game, neighbor: Neighbor) -> Text {
  if bargain.silence(neighbor, game.flight.position) is some(silence) { return silence.label }

  "asks {granary.bushel_price(neighbor, game.grain_price())}"
}

fn totals(ahead: Outlook) -> Text {
  "For sale at harvest: {ahead.for_sale.with_commas()}. "
    + "Needed beyond the granary: {ahead.needed.with_commas()}."
}

fn verdict(ahead: Outlook) -> Text {
  if ahead.for_sale < ahead.needed { return "Some will go hungry at any price, as things stand." }

  match ahead.highest_price {
    some(price) => "Everyone eats if grain is at most {price} at harvest, as things stand."
    none => "Some will go hungry even at {plenty_price}, as things stand."
  }
}
