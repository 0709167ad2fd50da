// An auditor who sits beside an erratic player, and keeps separate books from what's printed.
// It grows its own crops, by nature_model, and shares none of the game's sums.
import random
import ./game { Game }
import ./nature_model
import ./neighbor { Sky }
import ./pilot { best_place }
import ./play
import ./shadow { Cover }
import ./vale { Village, all_squares }

type Audit {
  game: Game,
  skies: List<Sky> = [],
  treasury: Int = 2000,
  bushels_lost: [Int; 5] = [0; 5],
  bushels_paid: [Int; 5] = [0; 5],
}

fn numbers(text: Str) -> List<Int> {
  text.words().filter_map(word => word.replace(",", "").trim_suffix(".").to_int())
}

fn row(page: Str, label: Str) -> List<Int> {
  numbers(page.lines().first_where(line => line.starts_with("{label}  ")) else panic("no such row"))
}

fn Audit.say(edit self, line: Str) -> Text {
  text = play.respond(edit @game, line).text
  for printed in text.lines() { expect printed.size <= 80 }
  text
}

// Grows the year so far again from the seed corn.
fn Audit.harvest(self, village: Village, has_kingdom: Bool) -> Int {
  var tenths = 0
  for square in all_squares() {
    :field(owner, crop) = square.ground() else continue
    if owner != village { continue }

    var plot = nature_model.sown(crop)
    for sky in @skies {
      cover = if has_kingdom {
        nature_model.cover(sky.kingdom, square, sky.week)
      } else {
        Cover { shade: 0, is_beneath: false }
      }

      plot = nature_model.grown(plot, sky.week, sky.weather, cover)
    }

    tenths += plot.tenths
  }

  tenths / 10
}

fn Audit.gain(self, village: Village) -> Int { @harvest(village, true) - @harvest(village, false) }

fn Audit.bargain(edit self, order: Str, village: Village, price: Int) {
  reply = @say("{order} {village.title} {price}").replace("\n", " ")
  [crowns, bushels, each_bushel, ..] = numbers(reply) else return
  expect crowns == bushels * each_bushel

  if reply.contains("You pay") {
    at = Int(village)
    @treasury -= crowns
    @bushels_paid[at] += bushels
    expect @bushels_paid[at] <= @bushels_lost[at] + max(-@gain(village), 0)
  } else {
    @treasury += crowns
  }

  expect numbers(reply).last() == @treasury
}

fn Audit.end_week(edit self) {
  preview = @say("look")
  @skies.push(@game.sky())
  page = @say("next")
  for village in Village.all {
    expect @gain(village) == row(preview, village.title)[..2].sum()
  }

  if page.contains("Harvest accounts") { @check_accounts(page) }
}

fn Audit.check_accounts(edit self, page: Str) {
  (_, some(grain_table)) = page.cut_text("For sale") else panic("no grain table")
  expect row(page, "Treasury") == [@treasury]
  @treasury += row(page, "Rents")[0]

  for at, village in Village.all {
    lost = max(-@gain(village), 0)
    prepaid = @bushels_paid[at] - @bushels_lost[at]
    printed = row(page, village.title)
    expect printed[..3] == [@harvest(village, false), @harvest(village, true), lost]
    expect printed[3] == prepaid and prepaid >= 0

    paid = min(max(lost - prepaid, 0), @treasury / @game.grain_price())
    expect printed[4..] == [paid, paid * @game.grain_price()]
    @bushels_lost[at] += lost
    @bushels_paid[at] += paid
    @treasury -= printed[5]
  }

  for village in Village.all {
    [for_sale, price, bought, crowns, goodwill] =
      row(grain_table, village.title) else panic("short row")
    expect bought <= for_sale and crowns == bought * price
    expect goodwill > 0 or for_sale == 0
    @treasury -= crowns
  }

  expect row(page, "Crowns left") == [@treasury]
  @skies.clear()
}

// The player steers at random one week in `blunder_odds`.
fn audit_reign(seed: Int, blunder_odds: Int) {
  var audit = Audit { game: Game.new(seed, 3) }, rng = random.new(seed)
  while not audit.game.is_over() {
    if audit.game.accounts is not none { _ = audit.say("next") }

    if rng.below(blunder_odds) == 0 {
      _ = audit.say("fly {rng.sample(all_squares(), 1)[0].label()} {rng.between(1, 4)}")
    } else {
      place = best_place(audit.game)
      _ = audit.say("fly {place.center.label()} {place.height}")
    }

    for village in Village.all {
      for _ in 0..rng.below(3) { audit.bargain("sell", village, rng.between(5, 14)) }
      for _ in 0..rng.below(3) { audit.bargain("pay", village, rng.between(12, 30)) }
    }

    audit.end_week()
  }
}

test "every preview, receipt and account agrees with the auditor's books" {
  set_time_limit(120s)
  audit_reign(each(Int.min_value(), 0, 1, 2, Int.max_value()), each(1, 3, 20))
}
