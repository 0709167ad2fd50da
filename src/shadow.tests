import ./calendar { Week }
import ./helpers { over, square_at }
import ./nature_model
import ./vale { all_squares }

fn shades(position: Position, week: Week) -> List<Int> {
  all_squares().map(square => position.cover(square, Sun.in_week(week)).shade)
}

test "the shadow moves north as summer ends" {
  kingdom = over("G7", 2)
  expect kingdom.cover(square_at("G4"), Sun.in_week(7)).shade == 0
  expect kingdom.cover(square_at("G4"), Sun.in_week(19)).shade == 50
  expect kingdom.cover(square_at("G7"), Sun.in_week(19)) == Cover { shade: 0, is_beneath: true }
}

test "a higher kingdom casts a wider, thinner shadow" {
  low = shades(over("G7", 1), 7)
  high = shades(over("G7", 4), 7)
  expect low.max() == 100
  expect high.max() == 50
  expect high.count(shade => shade > 0) > low.count(shade => shade > 0)
}

test "a shadow that lies within the vale takes nine squares' light, less rounding" {
  all = shades(over("G8", each(1, 2)), each(1..=20))
  expect 900 - all.count(shade => shade > 0) <= all.sum() <= 900
}

test "every square's cover agrees with the model's rays, from every place and in every week" {
  week = each(1..=20)
  squares = all_squares()
  for center in squares.filter_map(square => Center.of(square)) {
    for height in 1..=4 {
      kingdom = Position { center, height }
      for square in squares {
        expect kingdom.cover(square, Sun.in_week(week)) == nature_model.cover(kingdom, square, week)
      }
    }
  }
}
