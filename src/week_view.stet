// The page that the player sees each week.
import unicode
import ./bargain
import ./calendar { last_week, month }
import ./crops { wheat_stage }
import ./flight { power_limit, weekly_power }
import ./game { Game }
import ./granary
import ./map
import ./neighbor { Neighbor, Sky }
import ./shadow { Position }
import ./sun { Sun }
import ./wording { crowns, figures, signed }

const forecast_weeks = 3

pub fn opening(game: Game) -> Text {
  forecast = game.year_weather[game.week..].first_items(forecast_weeks).map(weather => weather.name)
  coming = if forecast.is_empty() { "the harvest" } else { forecast.join(", ") }
  "== Year {game.year} of {game.years}: {month(game.week)}, week {game.week} of {last_week} ==\n"
    + "Weather: {game.sky().weather}. The wheat is {wheat_stage(game.week).title}. Coming: {coming}.\n\n"
    + from(game, game.flight.position)
}

// The week as it would be with the kingdom at `kingdom`, which needn't be where it is.
pub fn from(game: Game, kingdom: Position) -> Text {
  sky = Sky { ..game.sky(), kingdom }
  "{map.of_shade(kingdom, Sun.in_week(game.week))}\n{villages(game, sky)}\n{status(game, kingdom)}"
}

// The soil, and both harvests as they stand.
pub fn survey(game: Game) -> Text {
  var rows: List<List<Text>> = [
    ["Bushels", "Without you", "Standing", "Lost", "Unpaid", "Your credit"],
  ]
  for neighbor in game.neighbors {
    farm = neighbor.farm
    rows.push(figures(neighbor.village.title, [
      farm.harvest_without_kingdom(),
      farm.harvest(),
      farm.loss(),
      neighbor.grievance(),
      neighbor.credit(),
    ]))
  }

  soil =
    map.of_soil(game.flight.position, game.neighbors.flat_map(neighbor => neighbor.farm.fields))
  "{soil}\n{unicode.format_table(rows, [:left, :right, :right, :right, :right, :right]).trim_end()}"
}

fn villages(game: Game, sky: Sky) -> Text {
  var rows: List<List<Text>> = [
    ["Village", "This week", "This year", "Grievance", "Goodwill", "In the basket"],
  ]
  for neighbor in game.neighbors {
    rows.push([
      neighbor.village.title,
      signed(neighbor.gain_under(sky)),
      signed(neighbor.farm.gain()),
      "{neighbor.grievance()}",
      "{neighbor.goodwill}",
      basket(game, neighbor, sky),
    ])
  }

  unicode.format_table(rows, [:left, :right, :right, :right, :right]) + dying_fields(game, sky)
}

fn dying_fields(game: Game, sky: Sky) -> Text {
  var lines = ""
  for neighbor in game.neighbors {
    gain = neighbor.jump_under(sky) else continue
    (title, year) = (neighbor.village.title, signed(gain))
    lines.add("{title} has a dying field, so its year will stand at {year} after this week.\n")
  }

  lines
}

fn basket(game: Game, neighbor: Neighbor, sky: Sky) -> Text {
  if bargain.silence(neighbor, sky.kingdom) is some(silence) { return silence.label }

  stance = game.stance(neighbor.village)
  var notes = List<Text>()
  if neighbor.grievance() > 0 { notes.push("asks {stance.damages.opening}") }
  if neighbor.gain_under(sky) > 0 and not neighbor.has_shade_this_week {
    notes.push("offers {stance.fee.opening}")
  }

  if notes.is_empty() { "-" } else { "{notes.join(", ")} each" }
}

fn status(game: Game, kingdom: Position) -> Text {
  place = "{kingdom.center.label()} at height {kingdom.height}"
  power = game.flight.power
  if kingdom != game.flight.position {
    if game.flight.is_moored() {
      release = if game.flight.mooring == :by_shade { "next week" } else { "you unmoor" }
      return "Only looking from {place}. You're moored until {release}."
    }

    cost = game.flight.cost_to(kingdom)
    return "Only looking. Flying to {place} takes {cost} power, and you have {power}."
  }

  "Over {place}. Power {power}/{power_limit(game.stock)} "
    + "(+{weekly_power(kingdom.height)} a week). The basket reaches {bargain.reach(kingdom.height)} squares.\n"
    + "Treasury {crowns(game.treasury)}. Grain is {game.grain_price()} a bushel. "
    + "Granary {game.stock}/{granary.capacity}."
}
