// The market's page: what old grain costs, and how dear a harvest the kingdom could bear.
import unicode
import ./bargain
import ./game { Game }
import ./granary
import ./market { plenty_price }
import ./neighbor { Neighbor }

pub fn page(game: Game) -> Text {
  var rows: List<List<Text>> = [["Village", "Sold you this year", "Next bushel"]]
  for neighbor in game.neighbors {
    rows.push([neighbor.village.title, "{neighbor.sold_ahead}", next_bushel(game, neighbor)])
  }

  "{unicode.format_table(rows, [:left, :right])}\n{outlook(game)}"
}

fn next_bushel(game: Game, neighbor: Neighbor) -> Text {
  if bargain.silence(neighbor, game.flight.position) is some(silence) { return silence.label }

  "asks {granary.bushel_price(neighbor, game.grain_price())}"
}

fn outlook(game: Game) -> Text {
  match game.highest_price() {
    some(price) => "Everyone eats if grain is at most {price} at harvest, as things stand."
    none => "Some will go hungry even at {plenty_price}, as things stand."
  }
}
