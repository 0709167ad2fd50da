// The state of a reign, what always holds of it, and what can be asked of it.
//
// The claims spell out their own numbers, so that a slip in a constant can't change them too. Here
// and in the parts, 16 is the lowest market price, 80 a household's rent, 4 its bushels of bread,
// 150 the fewest households, 400 the granary's size and 8 the most power.
part game/orders, game/promises, game/seasons

import random
import ./bargain { Crowns, Outcome, will_talk }
import ./books { Books }
import ./calendar { Week, last_week }
import ./flight { Flight }
import ./granary { Count, Stock }
import ./harvest { Accounts, Households, Summer, cost }
import ./neighbor { Neighbor, Sky }
import ./outlook { Outlook }
import ./prices { Price, Stance, max_mood }
import ./shadow { Position }
import ./vale { Square, Village }
import ./weather { Weather }

pub const first_households = 250
pub const fewest_households = 150  // It takes this many to keep the kingdom in the air.
const first_treasury = 2000
const over_the_mere = Position { center: Square { column: 4, row: 6 }, height: 2 }

pub type Years = Int where it >= 1

// Summer is the twenty weeks of play. Winter lasts from the harvest until spring, and has the
// harvest's accounts.
pub type Season = summer | winter(Accounts)

pub type Game {
  pub readonly seed: Int,
  pub readonly treasury: Crowns = first_treasury,
  pub readonly stock: Stock = 0,
  summer: Summer = Summer { opening: first_treasury },
  pub readonly households: Households = first_households,
  pub readonly years: Years,
  pub readonly year: Years = 1,
  pub readonly week: Week = 1,
  pub readonly year_weather: List<Weather>,
  pub readonly flight: Flight,
  pub readonly neighbors: List<Neighbor>,  // In the order of Village.all.
  pub readonly season: Season = :summer,
  books: ProofOnly<Books> = proof_only(Books.blank(Village.all.size)),
}
  claim @neighbors.size == @books.tallies.size == Village.all.size
  claim every at, neighbor in @neighbors { Int(neighbor.village) == at }

  // No lost bushel is paid for twice in a whole reign, and no payment or claim is ever forgotten.
  claim every tally in @books.tallies { tally.pays_nothing_twice() }
  claim every at, tally in @books.tallies {
    @neighbors[at].ledger.paid == tally.bushels()
      and @neighbors[at].ledger.claimed == tally.claims.sum()
      and tally.claims.size == @year - 1
  }

  // No crown comes or goes without being in the books.
  claim @treasury == first_treasury + @books.balance()

  // Every crown that came or went this year is in this year's accounts, once.
  claim if @season is :winter(accounts) {
    accounts.summer == @summer and accounts.adds_up()
  } else {
    @treasury == @summer.opening + @summer.shade_sold - @summer.paid_early - @summer.spent_ahead
  }

  // No bread appears or vanishes in a whole reign.
  claim @stock == @books.bushels_bought - @books.bushels_eaten and @stock <= 400

  // Every bushel that came or went this year is in this year's accounts, once.
  claim if @season is :winter(accounts) {
    @stock == @summer.stock() + accounts.purchases.sum(deal => deal.bushels) - @households * 4
  } else {
    @stock == @summer.opening_stock + @summer.bought_ahead
  }

  // Grain is heavy.
  claim @flight.power <= 8 - @stock / 100

  // Only spring sets the opening sums. Only a sale is listed as one, and so for the other deals.
  claim every method except [begin_year] { @summer.opening == old @summer.opening }
  claim every method except [begin_year] { @summer.opening_stock == old @summer.opening_stock }
  claim every method except [begin_year, sell] { @summer.shade_sold == old @summer.shade_sold }
  claim every method except [begin_year, pay] { @summer.paid_early == old @summer.paid_early }
  claim every method except [begin_year, buy] { @summer.spent_ahead == old @summer.spent_ahead }
  claim every method except [begin_year, buy] { @summer.bought_ahead == old @summer.bought_ahead }

  // All winter, things stand as the accounts say, so the harvest's payments reach the spring.
  claim if @season is :winter(accounts) {
    accounts.neighbors == @neighbors
      and accounts.closing == @treasury
      and min(@summer.stock() + accounts.purchases.sum(deal => deal.bushels), accounts.bread_needed)
          / 4
        == @households
  }

  // Each year has its own weather, which nothing that the player does can change.
  claim @year_weather == weather.for_year(@seed, @year)

  // Shade that has been sold or given stays where it is, and nothing else holds the kingdom so.
  claim (@flight.mooring == :by_shade)
    == any neighbor in @neighbors { neighbor.has_shade_this_week }
  claim every neighbor in @neighbors {
    if neighbor.has_shade_this_week { @flight.is_moored() and @season is :summer }
  }

  claim every method {
    if any neighbor in old @neighbors { neighbor.has_shade_this_week } {
      @flight.position == old @flight.position
    }
  }

  // Until the week ends, no crop grows, no sale is forgotten and no power comes back.
  claim every pub method except [end_week, begin_year] {
    @year == old @year
      and @week == old @week
      and @flight.power <= old @flight.power
      and every at, before in old @neighbors {
        @neighbors[at].farm == before.farm
          and (@neighbors[at].has_shade_this_week or not before.has_shade_this_week)
      }
  }

  // No village rejects a third offer in a week, wherever the kingdom goes and however it's moored.
  claim every neighbor in @neighbors { 0 <= neighbor.rejections_this_week <= 2 }
  claim every method except [end_week, pay, sell] {
    every at, before in old @neighbors {
      @neighbors[at].rejections_this_week == before.rejections_this_week
    }
  }

  // A village forgets none of the old grain that it has sold until spring.
  claim every method except [begin_year, buy] {
    every at, before in old @neighbors { @neighbors[at].sold_ahead == before.sold_ahead }
  }

  // Only spring brings a village back to the basket.
  claim every method except [begin_year] {
    every at, before in old @neighbors { before.uses_basket() or not @neighbors[at].uses_basket() }
  }

pub fn Game.new(seed: Int, years: Years) -> Game {
  claim result.summer == Summer { opening: 2000, shade_sold: 0, paid_early: 0 }
  claim result.stock == 0 and every neighbor in result.neighbors { neighbor.sold_ahead == 0 }

  Game {
    seed,
    years,
    year_weather: weather.for_year(seed, 1),
    flight: Flight.new(over_the_mere, cargo: 0),
    neighbors: Village.all.map(village => Neighbor.new(village)),
  }
}

pub fn Game.sky(self) -> Sky {
  claim result.week == @week and result.kingdom == @flight.position
  claim @year_weather.get(@week - 1) == result.weather

  Sky { week: @week, weather: @year_weather[@week - 1], kingdom: @flight.position }
}

pub fn Game.neighbor(self, village: Village) -> read Neighbor { @neighbors[Int(village)] }

spec fn market_price(neighbors: [Neighbor]) -> Int {
  16 + neighbors.sum(neighbor => neighbor.farm.wheat_shortage()) / 250
}

pub fn Game.grain_price(self) -> Price {
  claim result == market_price(@neighbors) and result >= 16

  prices.grain_price(@neighbors.sum(neighbor => neighbor.farm.wheat_shortage()))
}

pub fn Game.stance(self, village: Village) -> Stance {
  // Moods take the seed's negative streams, since the weather has the positive ones.
  var rng = random.stream(@seed, -((@year * last_week + @week) * Village.all.size + Int(village)))
  prices.stance(village, @grain_price(), @neighbor(village).goodwill, rng.between(0, max_mood))
}

// The villages as this week will leave them, with the kingdom where it is now.
fn Game.neighbors_at_weeks_end(self) -> List<Neighbor> {
  sky = @sky()
  @neighbors.map(neighbor => neighbor.after_week(sky))
}

// How a harvest would go if it were held when this week ends.
pub fn Game.outlook(self) -> Outlook {
  require @season is :summer and not @is_deserted()

  spec sellers = @neighbors_at_weeks_end()
  claim result.for_sale == harvest.on_offer(sellers) and result.needed == @households * 4 - @stock

  // At the highest price everyone eats, and at one crown more they don't.
  claim match result.highest_price {
    some(price) => price >= 16
      and outlook.feeds_all(sellers, price, @summer, @households)
      and not outlook.feeds_all(sellers, price + 1, @summer, @households)
    none => not outlook.feeds_all(sellers, 16, @summer, @households)
  }

  // No price is named when too little is for sale.
  claim result.for_sale >= result.needed or result.highest_price is none

  outlook.of(@neighbors_at_weeks_end(), @summer, @households)
}

pub fn Game.is_deserted(self) -> Bool {
  claim result == (@households < 150)

  @households < fewest_households
}

pub fn Game.is_over(self) -> Bool {
  @season is :winter(_) and (@year == @years or @is_deserted())
}
