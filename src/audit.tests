// An auditor who sits beside an erratic player, and keeps separate books from what's printed.
// It keeps its own calendar, tracks the kingdom from the orders, and grows its own crops by
// nature_model. From the game it takes only the map of the vale and each year's weather.
import random
import ./crops { Plot }
import ./game { Game }
import ./helpers { over }
import ./nature_model
import ./neighbor { Sky }
import ./pilot { best_place }
import ./play
import ./shadow { Cover, Position }
import ./vale { Square, Village, all_squares }
import ./weather

const months: List<Text> = ["May", "June", "July", "August", "September"]

type Audit {
  game: Game,
  seed: Int,
  year: Int = 1,
  skies: List<Sky> = [],  // One for each week that has passed this year.
  kingdom: Position = over("E7", 2),
  power: Int = 8,
  households: Int = 250,
  treasury: Int = 2000,
  bushels_lost: [Int; 5] = [0; 5],
  bushels_paid: [Int; 5] = [0; 5],
}

fn numbers(text: Str) -> List<Int> {
  text.words().filter_map(word => word.replace(",", "").trim_suffix(".").to_int())
}

fn row(page: Str, label: Str) -> List<Int> {
  numbers(page.lines().first_where(line => line.starts_with("{label}  ")) else panic("no such row"))
}

fn Audit.say(edit self, line: Str) -> Text {
  text = play.respond(edit @game, line).text
  for printed in text.lines() { expect printed.size <= 80 }
  text
}

// Grows the year so far again from the seed corn.
fn Audit.plots(self, village: Village, has_kingdom: Bool) -> List<Plot> {
  var plots = List<Plot>()
  for square in all_squares() {
    :field(owner, crop) = square.ground() else continue
    if owner != village { continue }

    var plot = nature_model.sown(crop)
    for sky in @skies {
      cover = if has_kingdom {
        nature_model.cover(sky.kingdom, square, sky.week)
      } else {
        Cover { shade: 0, is_beneath: false }
      }

      plot = nature_model.grown(plot, sky.week, sky.weather, cover)
    }

    plots.push(plot)
  }

  plots
}

fn Audit.harvest(self, village: Village, has_kingdom: Bool) -> Int {
  @plots(village, has_kingdom).sum(plot => plot.tenths) / 10
}

fn Audit.wheat(self, village: Village) -> Int {
  @plots(village, true).filter(plot => plot.crop == :wheat).sum(plot => plot.tenths) / 10
}

fn Audit.grain_price(self) -> Int {
  16 + Village.all.sum(village => 1100 - @wheat(village)) / 250
}

fn Audit.gain(self, village: Village) -> Int { @harvest(village, true) - @harvest(village, false) }

// This is negative if the village has been paid for more than it has lost.
fn Audit.unpaid(self, village: Village) -> Int {
  @bushels_lost[Int(village)] + max(-@gain(village), 0) - @bushels_paid[Int(village)]
}

fn Audit.fly(edit self, square: Square, height: Int) {
  reply = @say("fly {square.label()} {height}")
  squares =
    max((square.column - @kingdom.center.column).abs(), (square.row - @kingdom.center.row).abs())
  cost = squares + max(2 * (height - @kingdom.height), @kingdom.height - height)
  if square.column is 0 | 12 or square.row is 0 | 8 {
    expect reply.starts_with("The kingdom must stay over the vale")
  } else if cost > @power {
    expect reply == "That takes {cost} power, and you have {@power}."
  } else {
    @kingdom = Position { center: square, height }
    @power -= cost
    @check_status(reply)
  }
}

fn Audit.check_status(self, page: Str) {
  [.., place, purse] = page.lines()[..] else panic("no status")
  height = @kingdom.height
  expect place
    == "Over {@kingdom.center.label()} at height {height}. "
      + "Power {@power}/8 (+{5 - height} a week). The basket reaches {7 - height} squares."
  expect numbers(purse) == [@treasury, @grain_price()]
}

fn Audit.check_opening(self, page: Str) {
  week = @skies.size + 1
  weeks = weather.for_year(@seed, @year).map(each_week => each_week.name)
  stage = if week >= 13 { "ripening" } else if week >= 7 { "in ear" } else { "green" }
  coming = if week == 20 { "the harvest" } else { weeks[week..min(week + 3, 20)].join(", ") }
  expect page.lines().has("== Year {@year} of 3: {months[(week - 1) / 4]}, week {week} of 20 ==")
  expect page.lines().has("Weather: {weeks[week - 1]}. The wheat is {stage}. Coming: {coming}.")
  @check_status(page)
}

fn Audit.check_survey(edit self) {
  page = @say("survey")
  expect page.lines().has("Bushels    Without you  Standing  Lost  Unpaid  Your credit")
  for village in Village.all {
    (without_kingdom, real) = (@harvest(village, false), @harvest(village, true))
    unpaid = @unpaid(village)
    expect row(page, village.title)
      == [without_kingdom, real, max(without_kingdom - real, 0), max(unpaid, 0), max(-unpaid, 0)]
  }
}

fn Audit.bargain(edit self, order: Str, village: Village, price: Int) {
  reply = @say("{order} {village.title} {price}").replace("\n", " ")
  [crowns, bushels, each_bushel, ..] = numbers(reply) else return
  expect crowns == bushels * each_bushel

  if reply.contains("You pay") {
    at = Int(village)
    @treasury -= crowns
    @bushels_paid[at] += bushels
    expect @bushels_paid[at] <= @bushels_lost[at] + max(-@gain(village), 0)
  } else {
    @treasury += crowns
  }

  expect numbers(reply).last() == @treasury
}

fn Audit.end_week(edit self) {
  @check_survey()
  preview = @say("look")
  @check_status(preview)
  for village in Village.all {
    expect row(preview, village.title)[1..3] == [@gain(village), max(@unpaid(village), 0)]
  }

  week = @skies.size + 1
  @skies.push(Sky { week, weather: weather.for_year(@seed, @year)[week - 1], kingdom: @kingdom })
  @power = min(@power + 5 - @kingdom.height, 8)
  page = @say("next")
  for village in Village.all {
    expect @gain(village) == row(preview, village.title)[..2].sum()
  }

  if week == 20 { @check_accounts(page) } else { @check_opening(page) }
}

fn Audit.begin_year(edit self) {
  @year += 1
  @power = 8
  @skies.clear()
  page = @say("next")
  @check_opening(page)
}

fn Audit.check_accounts(edit self, page: Str) {
  (_, some(grain_table)) = page.cut_text("For sale") else panic("no grain table")
  expect row(page, "Treasury") == [@treasury]
  expect row(page, "Rents") == [@households * 80]
  @treasury += @households * 80
  funds = copy @treasury
  grain_price = @grain_price()

  for at, village in Village.all {
    lost = max(-@gain(village), 0)
    prepaid = @bushels_paid[at] - @bushels_lost[at]
    printed = row(page, village.title)
    expect printed[..3] == [@harvest(village, false), @harvest(village, true), lost]
    expect printed[3] == prepaid and prepaid >= 0

    paid = min(max(lost - prepaid, 0), @treasury / grain_price)
    expect printed[4..] == [paid, paid * grain_price]
    @bushels_lost[at] += lost
    @bushels_paid[at] += paid
    @treasury -= printed[5]
  }

  expect row(page, "Claims, at the market price of {grain_price}")
    == [grain_price, @treasury - funds]

  var bread = 0, spent = 0, goodwills = List<Int>()
  for village in Village.all {
    [for_sale, price, bought, crowns, goodwill] =
      row(grain_table, village.title) else panic("short row")
    expect bought <= for_sale and crowns == bought * price
    expect for_sale == if goodwill > 0 { @wheat(village) / 2 } else { 0 }
    goodwills.push(goodwill)
    bread += bought
    spent += crowns
  }

  @treasury -= spent
  expect row(page.cut_text("Rents").1 else "", "Grain") == [-spent]
  expect row(page, "Crowns left") == [@treasury]
  expect page.lines().has("== Harvest accounts, year {@year} ==")
  @check_bread(page, bread)
  if @year == 3 and @households >= 150 { @check_verdict(page, goodwills) }
}

fn Audit.check_bread(edit self, page: Str, bread: Int) {
  if bread == @households * 4 {
    expect page.contains(
      "Up come {bread.with_commas()} bushels, and every household has its bread."
    )
  } else {
    shortage = page.lines().filter(line => line.starts_with("Bread is")).flat_map(numbers)
    expect shortage == [@households * 4 - bread, @households - bread / 4]
    @households = bread / 4
  }

  expect page.contains("Too few hands") == (@households < 150)
  expect page.ends_with("Type next for spring.") == (@households >= 150 and @year < 3)
}

fn Audit.check_verdict(self, page: Str, goodwills: [Int]) {
  friends = goodwills.count(goodwill => goodwill > 0)
  is_loved = friends == 5 and goodwills.sum() >= 350
  (if_loved, otherwise) = if @households < 250 {
    ("Well-Meaning", "Lean")
  } else if @treasury < 6000 {
    ("Open-Handed", "Passing Weather")
  } else {
    ("Welcome Cloud", "Long Shadow")
  }

  unwrapped = page.replace("\n", " ")
  (_, some(verdict)) = unwrapped.cut_text("Your reign ends") else panic("no verdict")
  expect numbers(verdict) == [@households, @treasury, friends, 5]
  expect verdict.contains("call you the {if is_loved { if_loved } else { otherwise }}.")
}

// The player steers at random one week in `blunder_odds`.
fn audit_reign(seed: Int, blunder_odds: Int) {
  var audit = Audit { game: Game.new(seed, 3), seed }, rng = random.new(seed)
  while not audit.game.is_over() {
    if audit.skies.size == 20 { audit.begin_year() }

    if rng.below(blunder_odds) == 0 {
      audit.fly(rng.sample(all_squares(), 1)[0], rng.between(1, 4))
    } else {
      place = best_place(audit.game)
      audit.fly(place.center, place.height)
    }

    for village in Village.all {
      for _ in 0..rng.below(3) { audit.bargain("sell", village, rng.between(5, 14)) }
      for _ in 0..rng.below(3) { audit.bargain("pay", village, rng.between(12, 30)) }
    }

    audit.end_week()
  }
}

test "every preview, receipt and account agrees with the auditor's books" {
  set_time_limit(120s)
  audit_reign(each(Int.min_value(), 0, 1, 2, Int.max_value()), each(1, 3, 20))
}
