// The state of a reign, and the orders that change it.
import random
import ./bargain { Crowns, Outcome, will_talk }
import ./books { Books }
import ./calendar { Week, last_week }
import ./flight { Flight }
import ./granary { Count, Stock }
import ./harvest { Accounts, Households, Summer, cost }
import ./neighbor { Neighbor, Sky }
import ./outlook { Outlook }
import ./prices { Price, Stance, max_mood }
import ./shadow { Position }
import ./vale { Square, Village }
import ./weather { Weather }

pub const first_households = 250
pub const fewest_households = 150  // It takes this many to keep the kingdom in the air.
const first_treasury = 2000
const over_the_mere = Position { center: Square { column: 4, row: 6 }, height: 2 }

pub type Years = Int where it >= 1

// Summer is the twenty weeks of play. Winter lasts from the harvest until spring, and has the
// harvest's accounts.
pub type Season = summer | winter(Accounts)

pub type Game {
  pub readonly seed: Int,
  pub readonly treasury: Crowns = first_treasury,
  pub readonly stock: Stock = 0,
  summer: Summer = Summer { opening: first_treasury },
  pub readonly households: Households = first_households,
  pub readonly years: Years,
  pub readonly year: Years = 1,
  pub readonly week: Week = 1,
  pub readonly year_weather: List<Weather>,
  pub readonly flight: Flight,
  pub readonly neighbors: List<Neighbor>,  // In the order of Village.all.
  pub readonly season: Season = :summer,
  books: ProofOnly<Books> = proof_only(Books.blank(Village.all.size)),
}
  claim @neighbors.size == @books.tallies.size == Village.all.size
  claim every at, neighbor in @neighbors { Int(neighbor.village) == at }

  // No lost bushel is paid for twice in a whole reign, and no payment or claim is ever forgotten.
  claim every tally in @books.tallies { tally.pays_nothing_twice() }
  claim every at, tally in @books.tallies {
    @neighbors[at].ledger.paid == tally.bushels()
      and @neighbors[at].ledger.claimed == tally.claims.sum()
      and tally.claims.size == @year - 1
  }

  // No crown comes or goes without being in the books.
  claim @treasury == first_treasury + @books.balance()

  // Every crown that came or went this year is in this year's accounts, once.
  claim if @season is :winter(accounts) {
    accounts.summer == @summer and accounts.adds_up()
  } else {
    @treasury == @summer.opening + @summer.shade_sold - @summer.paid_early - @summer.spent_ahead
  }

  // No bread appears or vanishes in a whole reign.
  claim @stock == @books.bushels_bought - @books.bushels_eaten and @stock <= 400

  // Every bushel that came or went this year is in this year's accounts, once.
  claim if @season is :winter(accounts) {
    @stock == @summer.stock() + accounts.purchases.sum(deal => deal.bushels) - @households * 4
  } else {
    @stock == @summer.opening_stock + @summer.bought_ahead
  }

  // Grain is heavy.
  claim @flight.power <= 8 - @stock / 100

  // Only spring sets the opening sums. Only a sale is listed as one, and so for the other deals.
  claim every method except [begin_year] { @summer.opening == old @summer.opening }
  claim every method except [begin_year] { @summer.opening_stock == old @summer.opening_stock }
  claim every method except [begin_year, sell] { @summer.shade_sold == old @summer.shade_sold }
  claim every method except [begin_year, pay] { @summer.paid_early == old @summer.paid_early }
  claim every method except [begin_year, buy] { @summer.spent_ahead == old @summer.spent_ahead }
  claim every method except [begin_year, buy] { @summer.bought_ahead == old @summer.bought_ahead }

  // All winter, things stand as the accounts say, so the harvest's payments reach the spring.
  claim if @season is :winter(accounts) {
    accounts.neighbors == @neighbors
      and accounts.closing == @treasury
      and min(@summer.stock() + accounts.purchases.sum(deal => deal.bushels), accounts.bread_needed)
          / 4
        == @households
  }

  // Each year has its own weather, which nothing that the player does can change.
  claim @year_weather == weather.for_year(@seed, @year)

  // Shade that has been sold or given stays where it is, and nothing else holds the kingdom so.
  claim (@flight.mooring == :by_shade)
    == any neighbor in @neighbors { neighbor.has_shade_this_week }
  claim every neighbor in @neighbors {
    if neighbor.has_shade_this_week { @flight.is_moored() and @season is :summer }
  }

  claim every method {
    if any neighbor in old @neighbors { neighbor.has_shade_this_week } {
      @flight.position == old @flight.position
    }
  }

  // Until the week ends, no crop grows, no sale is forgotten and no power comes back.
  claim every pub method except [end_week, begin_year] {
    @year == old @year
      and @week == old @week
      and @flight.power <= old @flight.power
      and every at, before in old @neighbors {
        @neighbors[at].farm == before.farm
          and (@neighbors[at].has_shade_this_week or not before.has_shade_this_week)
      }
  }

  // No village rejects a third offer in a week, wherever the kingdom goes and however it's moored.
  claim every neighbor in @neighbors { 0 <= neighbor.rejections_this_week <= 2 }
  claim every method except [end_week, pay, sell] {
    every at, before in old @neighbors {
      @neighbors[at].rejections_this_week == before.rejections_this_week
    }
  }

  // A village forgets none of the old grain that it has sold until spring.
  claim every method except [begin_year, buy] {
    every at, before in old @neighbors { @neighbors[at].sold_ahead == before.sold_ahead }
  }

  // Only spring brings a village back to the basket.
  claim every method except [begin_year] {
    every at, before in old @neighbors { before.uses_basket() or not @neighbors[at].uses_basket() }
  }

pub fn Game.new(seed: Int, years: Years) -> Game {
  claim result.summer == Summer { opening: 2000, shade_sold: 0, paid_early: 0 }
  claim result.stock == 0 and every neighbor in result.neighbors { neighbor.sold_ahead == 0 }

  Game {
    seed,
    years,
    year_weather: weather.for_year(seed, 1),
    flight: Flight.new(over_the_mere, cargo: 0),
    neighbors: Village.all.map(village => Neighbor.new(village)),
  }
}

pub fn Game.sky(self) -> Sky {
  claim result.week == @week and result.kingdom == @flight.position
  claim @year_weather.get(@week - 1) == result.weather

  Sky { week: @week, weather: @year_weather[@week - 1], kingdom: @flight.position }
}

pub fn Game.neighbor(self, village: Village) -> read Neighbor { @neighbors[Int(village)] }

spec fn market_price(neighbors: [Neighbor]) -> Int {
  16 + neighbors.sum(neighbor => neighbor.farm.wheat_shortage()) / 250
}

pub fn Game.grain_price(self) -> Price {
  claim result == market_price(@neighbors) and result >= 16

  prices.grain_price(@neighbors.sum(neighbor => neighbor.farm.wheat_shortage()))
}

pub fn Game.stance(self, village: Village) -> Stance {
  // Moods take the seed's negative streams, since the weather has the positive ones.
  var rng = random.stream(@seed, -((@year * last_week + @week) * Village.all.size + Int(village)))
  prices.stance(village, @grain_price(), @neighbor(village).goodwill, rng.between(0, max_mood))
}

// The villages as this week will leave them, with the kingdom where it is now.
fn Game.neighbors_at_weeks_end(self) -> List<Neighbor> {
  sky = @sky()
  @neighbors.map(neighbor => neighbor.after_week(sky))
}

// How a harvest would go if it were held when this week ends.
pub fn Game.outlook(self) -> Outlook {
  require @season is :summer and not @is_deserted()

  spec sellers = @neighbors_at_weeks_end()
  claim result.for_sale == harvest.on_offer(sellers) and result.needed == @households * 4 - @stock

  // At the highest price everyone eats, and at one crown more they don't.
  claim match result.highest_price {
    some(price) => price >= 16
      and outlook.feeds_all(sellers, price, @summer, @households)
      and not outlook.feeds_all(sellers, price + 1, @summer, @households)
    none => not outlook.feeds_all(sellers, 16, @summer, @households)
  }

  // No price is named when too little is for sale.
  claim result.for_sale >= result.needed or result.highest_price is none

  outlook.of(@neighbors_at_weeks_end(), @summer, @households)
}

pub fn Game.fly(edit self, target: Position) {
  proved require @season is :summer

  spec cost = (old @flight).cost_to(target)
  claim succeeds == (not (old @flight).is_moored() and cost <= old @flight.power)
  claim if succeeds {
    @flight.position == target and @flight.power == old @flight.power - cost
  }

  // Flying elsewhere draws no new secret limits.
  claim every village: Village { @stance(village) == (old self).stance(village) }

  @flight.fly(target)
}

pub fn Game.unmoor(edit self) {
  proved require @season is :summer

  // The basket comes up whenever there's power to haul it, unless a village has this week's shade.
  claim succeeds
    == ((old @flight).is_moored()
      and old @flight.power >= 1
      and every neighbor in old @neighbors { not neighbor.has_shade_this_week })
  claim if succeeds {
    not @flight.is_moored() and @flight.power == old @flight.power - 1
  }

  // No crown or bushel moves, no time passes, and no village minds or forgets anything.
  claim identical(self, Game { ..old self, flight: @flight })
  claim every village: Village { @stance(village) == (old self).stance(village) }

  @flight.unmoor()
}

// The village counts the offer if it rejected it, and no other count changes.
spec fn counts_rejection(
  before: [Neighbor],
  after: [Neighbor],
  village: Village,
  was_rejected: Bool,
) -> Bool {
  before.size == after.size and every at, neighbor in before {
    after[at].rejections_this_week - neighbor.rejections_this_week
      == if was_rejected and at == Int(village) { 1 } else { 0 }
  }
}

pub fn Game.pay(edit self, village: Village, offer: Price?) -> Outcome {
  proved require @season is :summer

  // A village accepts its own terms, which are the market price, and never takes more.
  spec before = (old self).neighbor(village)
  spec asked = (old self).grain_price()
  claim if will_talk(before, old @flight.position)
      and before.grievance() > 0
      and asked <= old @treasury
      and (offer else asked) >= asked {
    succeeds and result is :struck(deal) and deal.price == asked
  }

  claim if succeeds and result is :struck(deal) {
    1 <= deal.price <= asked
      and @treasury == old @treasury - deal.bushels * deal.price
      and @neighbor(village).owed() == before.owed() - deal.bushels
  }

  // The accounts take what was really paid, and nothing if there was no deal.
  claim @summer.paid_early - old @summer.paid_early
    == if succeeds and result is :struck(deal) { deal.bushels * deal.price } else { 0 }

  claim counts_rejection(old @neighbors, @neighbors, village, succeeds and result is :rejected(_))
  claim if not will_talk(before, old @flight.position) { fails }
  claim if succeeds { @flight.is_moored() }

  sky = @sky()
  terms = @stance(village).damages
  outcome = bargain.pay(edit @neighbors[Int(village)], edit @treasury, sky, terms, offer)
  if outcome is :struck(deal) {
    @summer.paid_early += deal.crowns()
    @books = proof_only(@books.with_payment(Int(village), deal, before.farm.loss()))
  }

  @flight.moor()
  outcome
}

pub fn Game.sell(edit self, village: Village, demand: Crowns?) -> Outcome {
  proved require @season is :summer

  // A village accepts its own terms of half the market price, and never pays over the whole.
  spec before = (old self).neighbor(village)
  spec offered = (old self).grain_price() / 2
  claim if will_talk(before, old @flight.position)
      and not before.has_shade_this_week
      and before.gain_under((old self).sky()) > 0
      and (demand else offered) <= offered {
    succeeds and result is :struck(deal) and deal.price == (demand else offered)
  }

  claim if succeeds and result is :struck(deal) { 0 <= deal.price <= (old self).grain_price() }

  // It pays for what this week will bring it with the kingdom where it is now.
  claim if succeeds and result is :struck(deal) {
    deal.bushels == before.gain_under((old self).sky())
      and @treasury == old @treasury + deal.bushels * deal.price
      and @flight.position == old @flight.position
      and @neighbor(village).has_shade_this_week
  }

  // The accounts take what the village really paid, and nothing if there was no deal.
  claim @summer.shade_sold - old @summer.shade_sold
    == if succeeds and result is :struck(deal) { deal.bushels * deal.price } else { 0 }

  claim counts_rejection(old @neighbors, @neighbors, village, succeeds and result is :rejected(_))
  claim if not will_talk(before, old @flight.position) or before.has_shade_this_week { fails }
  claim if succeeds { @flight.is_moored() }

  sky = @sky()
  terms = @stance(village).fee
  outcome = bargain.sell(edit @neighbors[Int(village)], edit @treasury, sky, terms, demand)
  if outcome is :struck(deal) {
    @flight.hold_shade()
    @summer.shade_sold += deal.crowns()
    @books = proof_only(@books.with_sale(deal))
  }

  @flight.moor()
  outcome
}

// Returns what the grain cost.
pub fn Game.buy(edit self, village: Village, count: Count) -> Crowns {
  proved require @season is :summer

  // A village that will talk sells any amount that fits and that the treasury can pay for.
  spec before = (old self).neighbor(village)
  spec asked =
    granary.charge(market_price(old @neighbors), before.goodwill, before.sold_ahead, count)
  claim succeeds
    == (will_talk(before, old @flight.position)
      and old @stock + count <= 400
      and asked <= old @treasury)

  // It's all or nothing.
  claim if fails { identical(self, old self) }
  claim if succeeds {
    result == asked and @treasury == old @treasury - asked and @stock == old @stock + count
  }

  // It moors the kingdom, and takes only the power that can no longer be stored.
  claim @flight.position == old @flight.position
  claim if succeeds {
    @flight.is_moored() and @flight.power == min(old @flight.power, 8 - @stock / 100)
  }

  // Crops, claims, goodwill and the market price are as they were.
  claim market_price(@neighbors) == market_price(old @neighbors)
  claim if succeeds {
    every at, neighbor in old @neighbors {
      @neighbors[at].has_only_sold(neighbor, if at == Int(village) { count } else { 0 })
    }
  }

  price = @grain_price()
  edit seller = @neighbors[Int(village)]
  crowns = granary.buy(edit seller, edit @treasury, edit @stock, @flight.position, price, count)
  @summer.spent_ahead += crowns
  @summer.bought_ahead += count
  @books = proof_only(@books.with_purchase(count, crowns))
  @flight.weigh_down(@stock)
  @flight.moor()
  crowns
}

// Two purchases in a row cost just what one of their total does, and are allowed just when it is.
// So it's the same for any number of parts. This is here for its proof, and the game never calls
// it.
pub fn splitting_changes_no_cost(game: Game, village: Village, first: Count, then: Count) -> Bool {
  require game.season is :summer

  claim result

  var whole = copy game, split = copy game
  at_once: Int? = some(whole.buy(village, first + then)) catch _ { none }
  in_parts: Int? = some(split.buy(village, first) + split.buy(village, then)) catch _ { none }
  at_once == in_parts
}

pub fn Game.end_week(edit self) {
  require @season is :summer

  // Every farm grows by one week, under the sky that was shown and bargained over.
  spec shown = (old self).sky()
  claim every at, before in old @neighbors {
    @neighbors[at].farm == before.farm.grown(shown.week, shown.weather, shown.kingdom)
      and (before.farm.has_dying_field()
        or @neighbors[at].farm.gain() == before.farm.gain() + before.gain_under(shown))
  }

  // Each village's year ends up where it was said to jump, or else within 4 of its columns' sum.
  claim every at, before in old @neighbors {
    match before.jump_under(shown) {
      some(year) => @neighbors[at].farm.gain() == year
      none => -4 <= @neighbors[at].farm.gain() - before.farm.gain() - before.gain_under(shown) <= 4
    }
  }

  // A week that spoils nothing and leaves a village owed nothing costs none of its goodwill.
  claim every at, before in old @neighbors {
    if before.gain_under(shown) >= 0
        and before.ledger.claimed + @neighbors[at].farm.loss() <= before.ledger.paid {
      @neighbors[at].goodwill == before.goodwill
    }
  }

  claim @year == old @year and @flight.position == old @flight.position and not @flight.is_moored()
  claim if old @week < 20 {
    @week == old @week + 1 and @season is :summer
  } else {
    @season is :winter(_)
  }

  // The accounts run from the treasury as it was to the treasury as it is.
  spec funds = old @treasury + old @households * 80
  claim if @season is :winter(accounts) {
    accounts.summer.balance() == old @treasury
      and accounts.summer.balance() + accounts.rents == funds
      and @treasury == funds - cost(accounts.payments) - cost(accounts.purchases)
  } else {
    @treasury == old @treasury and @households == old @households
  }

  // No household leaves while there's bread aboard that would keep it.
  claim @households == old @households or (@households < old @households and @stock < 4)

  // The harvest offers just the bushels that the market showed. Everyone eats just when the market
  // had a figure and the price is no higher.
  claim if @season is :winter(accounts)
      and old @households >= 150
      and (old self).outlook() returns told {
    accounts.lots.sum(lot => lot.bushels) == told.for_sale
      and (@households == old @households)
        == (told.highest_price is some(most) and accounts.grain_price <= most)
  }

  // Claims are paid at the market price, and one is left unpaid only if the crowns ran out on it.
  claim if @season is :winter(accounts) {
    accounts.grain_price == market_price(@neighbors)
      and accounts.payments.size == @neighbors.size
      and every at, neighbor in @neighbors {
        accounts.payments[at].price == accounts.grain_price
          and (neighbor.owed() == 0
            or funds - cost(accounts.payments[..at + 1]) < accounts.grain_price)
      }
  }

  @neighbors = @neighbors_at_weeks_end()
  @flight.pass_week(@stock)
  if @week < last_week { @week += 1 } else { @reap() }
}

fn Game.reap(edit self) {
  proved require @season is :summer and not @flight.is_moored()

  claim @season is :winter(accounts) and accounts.grain_price == market_price(@neighbors)
  claim every at, before in old @neighbors { @neighbors[at].farm == before.farm }

  // This is the harvest that the market's figures are about.
  claim @season is :winter(accounts)
    and accounts.lots.sum(lot => lot.bushels) == harvest.on_offer(old @neighbors)
  claim (@households == old @households)
    == outlook.feeds_all(old @neighbors, (old self).grain_price(), old @summer, old @households)
  claim if old @households >= 150
      and outlook.highest_price(old @neighbors, old @summer, old @households) returns figure {
    (@households == old @households) == (figure is some(most) and market_price(@neighbors) <= most)
  }

  proof if @households >= 150 {
    outlook.figure_decides(@neighbors, @grain_price(), @summer, @households)
  }

  accounts = harvest.reckon(@neighbors, @grain_price(), @summer, @households)
  prove accounts.neighbors.map(neighbor => neighbor.farm)
    == @neighbors.map(neighbor => neighbor.farm)
  prove accounts.neighbors.sum(neighbor => neighbor.farm.wheat_shortage())
    == @neighbors.sum(neighbor => neighbor.farm.wheat_shortage())
  @neighbors = accounts.neighbors
  @treasury = accounts.closing
  @stock = accounts.bread_left()
  @households = accounts.households_fed()
  @books = proof_only(@books.with_harvest(accounts, @households))
  @season = :winter(accounts)
}

pub fn Game.is_deserted(self) -> Bool {
  claim result == (@households < 150)

  @households < fewest_households
}

pub fn Game.is_over(self) -> Bool {
  @season is :winter(_) and (@year == @years or @is_deserted())
}

pub fn Game.begin_year(edit self) {
  require @season is :winter(_)

  // The kingdom begins the spring with full power, where it spent the winter.
  claim @year == old @year + 1 and @week == 1 and @season is :summer
  claim @flight.position == old @flight.position and not @flight.is_moored()
  claim @flight.power == 8 - @stock / 100

  // The new year's accounts open with just what the last year's left.
  claim old @season is :winter(last_year)
    and @summer == Summer {
      opening: last_year.closing,
      shade_sold: 0,
      paid_early: 0,
      spent_ahead: 0,
      opening_stock: old @stock,
      bought_ahead: 0,
    }

  // Each village sows afresh, and is owed just what the harvest left unpaid.
  claim every at, before in old @neighbors {
    @neighbors[at].owed() == before.owed()
      and @neighbors[at].sold_ahead == 0
      and (before.owed() > 0 or @neighbors[at].goodwill == max(before.goodwill, 25))
      and every field in @neighbors[at].farm.fields { field.real == field.without_kingdom }
  }

  @books = proof_only(@books.with_claims(@neighbors))
  @year += 1
  @week = 1
  @year_weather = weather.for_year(@seed, @year)
  @flight = Flight.new(@flight.position, @stock)
  @summer = Summer { opening: @treasury, opening_stock: @stock }
  @season = :summer
  for edit neighbor in @neighbors { neighbor.begin_year() }
}
