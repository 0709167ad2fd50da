// Whole reigns, played by simple rulers, to show that skill is what wins.
import ./helpers { over }
import ./pilot { best_place }

type Ruler = idle | aloof | trader | haggler | giver

// Most bargains can't be opened in a given week, and these rulers just try them all.
fn visit(edit game: Game, ruler: Ruler, village: Village) {
  price = game.grain_price()
  if ruler == :haggler {
    _ = game.sell(village, price * 7 / 10) catch _ {}
    _ = game.pay(village, price * 17 / 20) catch _ {}
  }

  _ = game.sell(village, if ruler == :giver { 0 } else { none }) catch _ {}
  if game.neighbor(village).grievance() >= 20 {
    _ = game.pay(village, none) catch _ {}
  }
}

fn reign(ruler: Ruler, seed: Int) -> Game {
  var game = Game.new(seed, 3)
  while not game.is_over() {
    if game.season is :winter(_) { game.begin_year() }
    if ruler != :idle { game.fly(best_place(game)) }
    if ruler is :trader | :haggler | :giver {
      for village in Village.all { visit(edit game, ruler, village) }
    }

    game.end_week()
  }

  game
}

test "each spring brings new weather, and finds the kingdom where it was left" {
  var game = Game.new(1, 3)
  first_weather = game.year_weather
  while game.week < 20 { game.end_week() }
  game.fly(over("F8", 4))
  game.end_week()
  expect game.flight.power == 4

  game.begin_year()
  expect game.year_weather != first_weather
  expect game.flight.position == over("F8", 4) and game.flight.power == 8
}

test "a village's limits come from its own character and goodwill, and a mood that lasts a week" {
  var game = Game.new(each(1, 2, 3), 1)
  village = each(Village.all)
  var steady_moods = List.filled_by(16, mood => mood)
  while game.season is :summer {
    stance = game.stance(village)
    game.fly(over("E7", 1 + game.week % 2))
    expect game.stance(village) == stance

    moods = List.filled_by(16, mood => mood).filter(mood => {
      prices.stance(village, game.grain_price(), game.neighbor(village).goodwill, mood) == stance
    })

    expect not moods.is_empty()
    steady_moods.retain(mood => moods.has(mood))
    game.end_week()
  }

  expect steady_moods.is_empty()
}

test "a ruler who does nothing loses the kingdom" { expect reign(:idle, each(0..8)).is_deserted() }

test "steering and trading keep the kingdom aloft, and feed more than steering alone" {
  seed = each(0..4)
  traded = reign(:trader, seed)
  expect not traded.is_deserted()
  expect traded.households > reign(:aloof, seed).households
}

test "haggling makes a ruler richer, and giving makes one better liked" {
  seed = each(0..4)
  haggled = reign(:haggler, seed)
  gave = reign(:giver, seed)
  expect haggled.treasury > gave.treasury
  expect gave.neighbors.sum(neighbor => neighbor.goodwill)
    > haggled.neighbors.sum(neighbor => neighbor.goodwill)
}
