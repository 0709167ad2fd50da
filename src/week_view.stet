// The page that the player sees each week.
import unicode
import ./calendar { last_week, month }
import ./crops { wheat_stage }
import ./flight { max_power, weekly_power }
import ./game { Game }
import ./map
import ./neighbor { Sky }
import ./shadow { Position }
import ./sun { Sun }

const forecast_weeks = 3

pub fn opening(game: Game) -> Text {
  forecast = game.year_weather[game.week..].first_items(forecast_weeks).map(weather => weather.name)
  coming = if forecast.is_empty() { "the harvest" } else { forecast.join(", ") }
  "== {month(game.week)}, week {game.week} of {last_week} ==\n"
    + "Weather: {game.sky().weather}. The wheat is {wheat_stage(game.week).title}. Coming: {coming}.\n\n"
    + from(game, game.flight.position)
}

// The week as it would be with the kingdom at `kingdom`, which needn't be where it is.
pub fn from(game: Game, kingdom: Position) -> Text {
  sky = Sky { ..game.sky(), kingdom }
  "{map.draw(kingdom, Sun.in_week(game.week))}\n{villages(game, sky)}\n{status(game, kingdom)}"
}

fn signed(number: Int) -> Text {
  if number > 0 { "+{number}" } else { "{number}" }
}

fn villages(game: Game, sky: Sky) -> Text {
  var rows: List<List<Text>> = [["Village", "This week", "This year"]]
  for neighbor in game.neighbors {
    rows.push([
      neighbor.village.title,
      signed(neighbor.gain_under(sky)),
      signed(neighbor.farm.gain()),
    ])
  }

  unicode.format_table(rows, [:left, :right, :right])
}

fn status(game: Game, kingdom: Position) -> Text {
  place = "{kingdom.center.label()} at height {kingdom.height}"
  power = game.flight.power
  if kingdom != game.flight.position {
    return "Only looking. Flying to {place} takes {game.flight.cost_to(kingdom)} power, and you have {power}."
  }

  "Over {place}. Power {power}/{max_power} (+{weekly_power(kingdom.height)} a week)."
}
