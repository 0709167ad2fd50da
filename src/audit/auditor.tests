// An auditor who sits beside a ruler, and keeps separate books from what's printed.
// It keeps its own calendar, tracks the kingdom from the orders, and grows its own crops by
// nature_model. From the game it takes only the map of the vale and each year's weather.
//
// Each pub method gives an order and audits the reply. An enter_ method only moves the books on,
// and a check_ method only holds a page against them.
import ../bargain { Silence }
import ../game { Game }
import ../helpers { over }
import ../neighbor { Sky }
import ../pages {
  line_of, number_after, numbers, offered_in, row, table_of, table_of_crowns, unwrapped,
}
import ../play
import ../shadow { Position }
import ../vale { Square, Village }
import ../weather
import ./village_model { VillageModel }

const months: List<Text> = ["May", "June", "July", "August", "September"]

pub type Audit {
  pub readonly game: Game,
  seed: Int,
  year: Int = 1,
  pub readonly weeks_passed: Int = 0,
  villages: List<VillageModel> = Village.all.map(id => VillageModel.new(id)),
  pub readonly kingdom: Position = over("E7", 2),
  power: Int = 8,
  is_moored: Bool = false,
  households: Int = 250,
  treasury: Int = 2000,
  treasury_in_spring: Int = 2000,
  receipts: List<Int> = [],  // The crowns from each of this year's bargains. A payment is negative.
  granary: Int = 0,
  granary_in_spring: Int = 0,
  spent_ahead: Int = 0,
}

pub fn Audit.new(seed: Int) -> Audit { Audit { game: Game.new(seed, 3), seed } }

fn Audit.say(edit self, line: Str) -> Text {
  text = play.respond(edit @game, line).text
  for printed in text.lines() { expect printed.size <= 80 }
  text
}

fn Audit.grain_price(self) -> Int { 16 + @villages.sum(village => 1100 - village.wheat()) / 250 }

fn Audit.squares_to(self, square: Square) -> Int {
  max((square.column - @kingdom.center.column).abs(), (square.row - @kingdom.center.row).abs())
}

fn Audit.most_power(self) -> Int { 8 - @granary / 100 }

fn Audit.has_sold_shade(self) -> Bool { @villages.any(village => village.has_shade) }

pub fn Audit.fly(edit self, square: Square, height: Int) {
  reply = @say("fly {square.label()} {height}")
  cost = @squares_to(square) + max(2 * (height - @kingdom.height), @kingdom.height - height)
  if square.column is 0 | 12 or square.row is 0 | 8 {
    expect reply.starts_with("The kingdom must stay over the vale")
  } else if @has_sold_shade() {
    expect reply.ends_with("moored until next week.")
  } else if @is_moored {
    expect reply.ends_with("moored. Type unmoor to haul it up.")
  } else if cost > @power {
    expect reply == "That takes {cost} power, and you have {@power}."
  } else {
    @kingdom = Position { center: square, height }
    @power -= cost
    @check_status(reply)
  }
}

pub fn Audit.unmoor(edit self) {
  reply = @say("unmoor")
  if not @is_moored {
    expect reply == "The basket is already up."
  } else if @power == 0 {
    expect reply == "That takes 1 power, and you have 0."
  } else if @has_sold_shade() {
    expect reply.ends_with("moored until next week.")
  } else {
    @power -= 1
    @is_moored = false
    expect reply == "The basket is up. Power {@power}/{@most_power()}."
  }
}

fn Audit.check_status(self, page: Str) {
  [.., place, purse] = page.lines()[..] else panic("no status")
  height = @kingdom.height
  expect place
    == "Over {@kingdom.center.label()} at height {height}. "
      + "Power {@power}/{@most_power()} (+{5 - height} a week). "
      + "The basket reaches {7 - height} squares."
  expect numbers(purse) == [@treasury, @grain_price()]
  expect purse.ends_with(" a bushel. Granary {@granary}/400.")
}

fn Audit.check_opening(self, page: Str) {
  week = @weeks_passed + 1
  weeks = weather.for_year(@seed, @year).map(each_week => each_week.name)
  stage = if week >= 13 { "ripening" } else if week >= 7 { "in ear" } else { "green" }
  coming = if week == 20 { "the harvest" } else { weeks[week..min(week + 3, 20)].join(", ") }
  expect page.lines().has("== Year {@year} of 3: {months[(week - 1) / 4]}, week {week} of 20 ==")
  expect page.lines().has("Weather: {weeks[week - 1]}. The wheat is {stage}. Coming: {coming}.")
  @check_status(page)
}

fn Audit.check_survey(self, page: Str) {
  expect page.lines().has("Bushels    Without you  Standing  Lost  Unpaid  Your credit")
  for village in @villages {
    expect row(page, village.title()) == [
      village.harvest_without_kingdom(),
      village.harvest(),
      village.loss(),
      village.grievance(),
      village.credit(),
    ]
  }
}

fn Audit.this_week(self) -> Sky {
  week = @weeks_passed + 1
  Sky { week, weather: weather.for_year(@seed, @year)[week - 1], kingdom: @kingdom }
}

// The books, with the villages as this week will leave them.
fn Audit.at_weeks_end(self) -> Audit {
  sky = @this_week()
  Audit { ..self, villages: @villages.map(village => village.after_week(sky)) }
}

fn Audit.village(self, id: Village) -> edit VillageModel { @villages[Int(id)] }

fn Audit.silence(self, village: VillageModel) -> Silence? {
  if village.goodwill == 0 { return :left_basket }
  if @squares_to(village.id.home) + @kingdom.height > 7 { return :out_of_reach }
  if village.rejections == 2 { :walked_away } else { none }
}

fn Audit.basket(self, village: VillageModel) -> Text {
  if @silence(village) is some(silence) { return silence.label }

  price = @grain_price()
  would_buy = village.gain_under(@this_week()) > 0 and not village.has_shade
  match (village.grievance() > 0, would_buy) {
    (true, true) => "asks {price}, offers {price / 2} each"
    (true, false) => "asks {price} each"
    (false, true) => "offers {price / 2} each"
    (false, false) => "-"
  }
}

// Returns the reply on one line, or none if the village rightly won't talk.
fn Audit.lower_basket(edit self, order: Str, id: Village, price: Int?) -> Text? {
  reply = @say("{order} {id.title} {price.map(crowns => "{crowns}") else ""}")
  silence = @silence(@village(id)) else return unwrapped(reply)
  expect reply == "That village {silence.message}."
  none
}

pub fn Audit.pay(edit self, id: Village, offer: Int?) {
  reply = @lower_basket("pay", id, offer) else return
  asked = @grain_price()
  price = min(offer else asked, asked)
  unpaid = @village(id).grievance()
  if unpaid == 0 {
    expect reply.contains("has no grievance")
  } else if price > @treasury {
    expect reply.contains("can't afford one bushel")
  } else if not reply.contains("You pay {id.title}") {
    expect price < asked
    @enter_rejection(id)
    check_rejection(reply, @village(id))
  } else {
    bushels = min(unpaid, @treasury / price)
    @village(id).take_payment(bushels)
    @enter_receipt(-bushels * price)
    expect @village(id).credit() == 0
    expect reply.contains("which leaves {unpaid - bushels} unpaid") == (bushels < unpaid)
    @check_receipt(reply, id, [bushels * price, bushels, price])
  }
}

// A demand of 0 is a gift.
pub fn Audit.sell(edit self, id: Village, demand: Int?) {
  answer = if demand == 0 {
    @lower_basket("give", id, none)
  } else {
    @lower_basket("sell", id, demand)
  }

  reply = answer else return
  offered = @grain_price() / 2
  price = demand else offered
  bushels = @village(id).gain_under(@this_week())
  if @village(id).has_shade {
    expect reply.contains("already has this week's shade")
  } else if bushels <= 0 {
    expect reply.contains("gains nothing")
  } else if not reply.contains(if price == 0 { "as a gift" } else { "{id.title} pays you" }) {
    expect price > offered
    @enter_rejection(id)
    check_rejection(reply, @village(id))
  } else {
    @village(id).has_shade = true
    @village(id).sway(bushels / 25 + bushels * max(offered - price, 0) / 30)
    @enter_receipt(bushels * price)
    figures: List<Int> = if price == 0 { [bushels] } else { [bushels * price, bushels, price] }
    @check_receipt(reply, id, figures)
  }
}

fn Audit.enter_receipt(edit self, crowns: Int) {
  @is_moored = true
  @treasury += crowns
  @receipts.push(crowns)
}

fn Audit.check_receipt(self, reply: Str, id: Village, figures: [Int]) {
  expect numbers(reply).first_items(figures.size) == figures
  expect numbers(reply).last_items(2) == [@village(id).goodwill, @treasury]
}

fn Audit.enter_rejection(edit self, id: Village) {
  @is_moored = true
  @village(id).rejections += 1
  @village(id).sway(-3)
}

fn check_rejection(reply: Str, village: VillageModel) {
  (goodwill, rejections) = (village.goodwill, village.rejections)
  expect reply.contains("has left the basket") == (goodwill == 0)
  expect reply.contains("will walk away") == (goodwill > 3 and rejections == 1)
  expect reply.contains("will leave the basket") == (1 <= goodwill <= 3 and rejections == 1)
  expect reply.contains("won't bargain again") == (goodwill > 0 and rejections == 2)
}

pub fn Audit.buy(edit self, id: Village, count: Int) {
  reply = @lower_basket("buy", id, count) else return
  cost = @village(id).cost_of_old_grain(@grain_price(), count)
  if @granary + count > 400 {
    expect reply.contains("won't fit") and numbers(reply) == [400 - @granary]
  } else if cost > @treasury {
    expect reply.starts_with("That costs") and numbers(reply) == [cost, @treasury]
  } else {
    @treasury -= cost
    @spent_ahead += cost
    @granary += count
    @village(id).sold_ahead += count
    @power = min(@power, @most_power())
    @is_moored = true
    expect numbers(reply) == [count, cost, @treasury]
    expect reply.contains(id.title) and reply.contains("Granary {@granary}/400")
  }
}

// A harvest as the books stand, with every bushel that's for sale laid out in order of price.
fn Audit.would_feed_all(self, market_price: Int) -> Bool {
  var purse = @treasury + @households * 80, for_sale = List<Int>()
  for village in @villages {
    var seller = copy village
    paid = min(village.grievance(), purse / market_price)
    purse -= paid * market_price
    seller.take_payment(paid)
    for_sale.grow_by(seller.for_sale(), seller.harvest_price(market_price))
  }

  needed = @households * 4 - @granary
  for_sale.size >= needed and for_sale.sorted()[..needed].sum() <= purse
}

fn Audit.check_market(self, page: Str) {
  for village in @villages {
    if @silence(village) is some(silence) {
      expect row(page, village.title()) == [village.sold_ahead]
      expect line_of(page, village.title()).ends_with(silence.label)
    } else {
      expect row(page, village.title())
        == [village.sold_ahead, village.cost_of_old_grain(@grain_price(), 1)]
    }
  }

  @check_outlook(page)
}

fn Audit.check_outlook(self, page: Str) {
  after = @at_weeks_end()
  for_sale = after.villages.sum(village => village.for_sale())
  needed = @households * 4 - @granary
  var too_dear = 16
  while after.would_feed_all(too_dear) { too_dear += 1 }
  verdict = if for_sale < needed {
    "Some will go hungry at any price"
  } else if too_dear == 16 {
    "Some will go hungry even at 16"
  } else {
    "Everyone eats if grain is at most {too_dear - 1} at harvest"
  }

  expect page.ends_with(
    "\nFor sale at harvest: {for_sale.with_commas()}. "
      + "Needed beyond the granary: {needed.with_commas()}.\n{verdict}, as things stand."
  )
}

// The market's page in week 20 is held against the accounts that came straight after it.
fn check_promise(market_page: Str, accounts: Str) {
  expect number_after(market_page, "For sale at harvest:") == offered_in(accounts)

  price = number_after(accounts, "at the market price of") else panic("no market price")
  figure = number_after(market_page, "at most")
  expect accounts.contains("every household has its bread")
    == (figure is some(most) and price <= most)
}

// Under the table is a line for each year that will end the week 5 or more from its columns' sum.
fn Audit.check_jumps(self, preview: Str) {
  sky = @this_week()
  var lines = ""
  for village in @villages {
    year = village.after_week(sky).gain()
    if (year - village.gain() - village.gain_under(sky)).abs() < 5 { continue }

    figure = "{if year > 0 { "+" } else { "" }}{year.with_commas()}"
    lines.add(
      "{village.title()} has a dying field, so its year will stand at {figure} after this week.\n"
    )
  }

  expect preview.contains("{line_of(preview, "Yarrow")}\n{lines}\nOver ")
}

fn Audit.check_preview(self, preview: Str) {
  expect preview.contains("This week  This year  Grievance  Goodwill  In the basket\n")
  sky = @this_week()
  for village in @villages {
    expect row(preview, village.title())[..4]
      == [village.gain_under(sky), village.gain(), village.grievance(), village.goodwill]
    expect line_of(preview, village.title()).ends_with("  {@basket(village)}")
  }

  @check_jumps(preview)
  @check_status(preview)
}

// `before` is the villages as they stood before the week passed.
fn Audit.check_departures(self, page: Str, before: [VillageModel]) {
  for at, village in @villages {
    has_just_left = before[at].goodwill > 0 and village.goodwill == 0
    expect page.contains("{village.title()} has left the basket.") == has_just_left
  }
}

pub fn Audit.end_week(edit self) {
  survey = @say("survey")
  market_page = @say("market")
  preview = @say("look")
  @check_survey(survey)
  @check_market(market_page)
  @check_preview(preview)

  before = copy @villages
  page = @say("next")
  @enter_week()
  @check_departures(page, before)
  if @weeks_passed == 20 {
    check_promise(market_page, page)
    @close_year(page)
  } else {
    @check_opening(page)
  }
}

fn Audit.enter_week(edit self) {
  self = @at_weeks_end()
  @weeks_passed += 1
  @power = min(@power + 5 - @kingdom.height, @most_power())
  @is_moored = false
}

pub fn Audit.begin_year(edit self) {
  page = @say("next")
  @enter_spring()
  @check_opening(page)
}

fn Audit.enter_spring(edit self) {
  for edit village in @villages { village.begin_year() }
  @year += 1
  @weeks_passed = 0
  @power = 8
  @treasury_in_spring = @treasury
  @granary_in_spring = @granary
  @receipts.clear()
  @spent_ahead = 0
}

// What came and went at a harvest. `paid` and `bought` have each village's bushels.
type Harvest {
  households: Int,  // Before any left.
  rents: Int,
  paid: List<Int>,
  bought: List<Int>,
  cost_of_grain: Int,
  bread: Int,  // The granary and what was bought.
}

// The auditor reads how much was bought from each village, and works out the rest.
fn Audit.close_year(edit self, page: Str) {
  grain_table = table_of(page, "Grain")
  harvest = @enter_harvest(bought: Village.all.map(id => row(grain_table, id.title)[2]))

  expect page.lines().has("== Harvest accounts, year {@year} ==")
  @check_claims(page, harvest)
  @check_grain(grain_table, harvest)
  @check_crowns(table_of_crowns(page), harvest)
  @check_bread(page, harvest)
  @check_ending(page)
}

fn Audit.enter_harvest(edit self, bought: List<Int>) -> Harvest {
  price = @grain_price()
  rents = @households * 80
  @treasury += rents

  var paid = List<Int>(), cost_of_grain = 0
  for at, edit village in @villages {
    bushels = min(village.grievance(), @treasury / price)
    village.take_payment(bushels)
    @treasury -= bushels * price
    paid.push(bushels)
    cost_of_grain += bought[at] * village.harvest_price(price)
  }

  bread = @granary + bought.sum()
  harvest = Harvest { households: @households, rents, paid, bought, cost_of_grain, bread }
  @treasury -= cost_of_grain
  @households = bread / 4
  @granary = bread % 4
  harvest
}

fn Audit.check_claims(self, page: Str, harvest: Harvest) {
  expect line_of(page, "Bushels").ends_with("Without you  Reaped  Claim  Prepaid  Paid now  Crowns")
  for at, village in @villages {
    paid = harvest.paid[at]
    prepaid = village.paid - paid - village.claimed
    expect prepaid >= 0
    expect row(page, village.title()) == [
      village.harvest_without_kingdom(),
      village.harvest(),
      village.loss(),
      prepaid,
      paid,
      paid * @grain_price(),
    ]
  }
}

fn Audit.check_grain(self, rows: Str, harvest: Harvest) {
  expect rows.contains("For sale  Price  Bought  Crowns  Goodwill  Uses the basket\n")
  for at, village in @villages {
    (price, bought) = (village.harvest_price(@grain_price()), harvest.bought[at])
    expect bought <= village.for_sale()
    expect row(rows, village.title())
      == [village.for_sale(), price, bought, bought * price, village.goodwill]
    expect line_of(rows, village.title()).ends_with(if village.goodwill > 0 { "yes" } else { "NO" })
  }
}

fn Audit.check_crowns(self, rows: Str, harvest: Harvest) {
  price = @grain_price()
  expect row(rows, "Treasury in spring") == [@treasury_in_spring]
  expect row(rows, "Shade sold") == [@receipts.filter(crowns => crowns > 0).sum()]
  expect row(rows, "Claims paid early") == [@receipts.filter(crowns => crowns < 0).sum()]
  expect row(rows, "Grain bought ahead") == [-@spent_ahead]
  expect row(rows, "Rents") == [harvest.rents]
  expect row(rows, "Claims, at the market price of {price}") == [price, -harvest.paid.sum() * price]
  expect row(rows, "Grain") == [-harvest.cost_of_grain]
  expect row(rows, "Crowns left") == [@treasury]
}

fn Audit.check_bread(self, page: Str, harvest: Harvest) {
  bought = harvest.bought.sum()
  expect row(page, "Granary in spring") == [@granary_in_spring]
  expect row(page, "Bought ahead") == [@villages.sum(village => village.sold_ahead)]
  expect row(page, "Bought at harvest") == [bought]
  expect row(page, "Eaten") == [-4 * @households]
  expect row(page, "Bushels left") == [@granary]

  short = harvest.households * 4 - harvest.bread
  if short == 0 {
    expect page.contains(
      "Up come {bought.with_commas()} bushels, and every household has its bread."
    )
  } else {
    printed = page.lines().filter(line => line.starts_with("Bread is")).flat_map(numbers)
    expect printed == [short, harvest.households - @households]
  }
}

fn Audit.check_ending(self, page: Str) {
  expect page.contains("Too few hands") == (@households < 150)
  expect page.ends_with("Type next for spring.") == (@households >= 150 and @year < 3)
  if @year == 3 and @households >= 150 { @check_verdict(page) }
}

fn Audit.check_verdict(self, page: Str) {
  goodwills = @villages.map(village => village.goodwill)
  friends = goodwills.count(goodwill => goodwill > 0)
  is_loved = friends == 5 and goodwills.sum() >= 350
  (if_loved, otherwise) = if @households < 250 {
    ("Well-Meaning", "Lean")
  } else if @treasury < 6000 {
    ("Open-Handed", "Passing Weather")
  } else {
    ("Welcome Cloud", "Long Shadow")
  }

  (_, some(verdict)) = unwrapped(page).cut_text("Your reign ends") else panic("no verdict")
  expect numbers(verdict) == [@households, @treasury, friends, 5]
  expect verdict.contains("call you the {if is_loved { if_loved } else { otherwise }}.")
}
