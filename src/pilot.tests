import ./game { Game }
import ./neighbor { Sky }
import ./shadow { Center, Position, max_height }
import ./vale { all_squares }

// The place within reach that does the most good this week, less a little for the power it takes.
pub fn best_place(game: Game) -> Position {
  var places = List<Position>()
  for center in all_squares().filter_map(square => Center.of(square)) {
    for height in 1..=max_height { places.push(Position { center, height }) }
  }

  places.retain(place => game.flight.cost_to(place) <= game.flight.power)
  places.max_by(place => {
    sky = Sky { ..game.sky(), kingdom: place }
    game.neighbors.sum(neighbor => neighbor.gain_under(sky)) - 2 * game.flight.cost_to(place)
  }) else panic("staying put is free")
}
