// How time passes: a week, the harvest and the spring.
part of game

pub fn Game.end_week(edit self) {
  require @season is :summer

  // Every farm grows by one week, under the sky that was shown and bargained over.
  spec shown = (old self).sky()
  claim every at, before in old @neighbors {
    @neighbors[at].farm == before.farm.grown(shown.week, shown.weather, shown.kingdom)
      and (before.farm.has_dying_field()
        or @neighbors[at].farm.gain() == before.farm.gain() + before.gain_under(shown))
  }

  // Each village's year ends up where it was said to jump, or else within 4 of its columns' sum.
  claim every at, before in old @neighbors {
    match before.jump_under(shown) {
      some(year) => @neighbors[at].farm.gain() == year
      none => -4 <= @neighbors[at].farm.gain() - before.farm.gain() - before.gain_under(shown) <= 4
    }
  }

  // A week that spoils nothing and leaves a village owed nothing costs none of its goodwill.
  claim every at, before in old @neighbors {
    if before.gain_under(shown) >= 0
        and before.ledger.claimed + @neighbors[at].farm.loss() <= before.ledger.paid {
      @neighbors[at].goodwill == before.goodwill
    }
  }

  claim @year == old @year and @flight.position == old @flight.position and not @flight.is_moored()
  claim if old @week < 20 {
    @week == old @week + 1 and @season is :summer
  } else {
    @season is :winter(_)
  }

  // The accounts run from the treasury as it was to the treasury as it is.
  spec funds = old @treasury + old @households * 80
  claim if @season is :winter(accounts) {
    accounts.summer.balance() == old @treasury
      and accounts.summer.balance() + accounts.rents == funds
      and @treasury == funds - cost(accounts.payments) - cost(accounts.purchases)
  } else {
    @treasury == old @treasury and @households == old @households
  }

  // No household leaves while there's bread aboard that would keep it.
  claim @households == old @households or (@households < old @households and @stock < 4)

  // The harvest offers just the bushels that the market showed. Everyone eats just when the market
  // had a figure and the price is no higher.
  claim if @season is :winter(accounts)
      and old @households >= 150
      and (old self).outlook() returns told {
    accounts.lots.sum(lot => lot.bushels) == told.for_sale
      and (@households == old @households)
        == (told.highest_price is some(most) and accounts.grain_price <= most)
  }

  // Claims are paid at the market price, and one is left unpaid only if the crowns ran out on it.
  claim if @season is :winter(accounts) {
    accounts.grain_price == market_price(@neighbors)
      and accounts.payments.size == @neighbors.size
      and every at, neighbor in @neighbors {
        accounts.payments[at].price == accounts.grain_price
          and (neighbor.owed() == 0
            or funds - cost(accounts.payments[..at + 1]) < accounts.grain_price)
      }
  }

  @neighbors = @neighbors_at_weeks_end()
  @flight.pass_week(@stock)
  if @week < last_week { @week += 1 } else { @reap() }
}

fn Game.reap(edit self) {
  proved require @season is :summer and not @flight.is_moored()

  claim @season is :winter(accounts) and accounts.grain_price == market_price(@neighbors)
  claim every at, before in old @neighbors { @neighbors[at].farm == before.farm }

  // This is the harvest that the market's figures are about.
  claim @season is :winter(accounts)
    and accounts.lots.sum(lot => lot.bushels) == harvest.on_offer(old @neighbors)
  claim (@households == old @households)
    == outlook.feeds_all(old @neighbors, (old self).grain_price(), old @summer, old @households)
  claim if old @households >= 150
      and outlook.highest_price(old @neighbors, old @summer, old @households) returns figure {
    (@households == old @households) == (figure is some(most) and market_price(@neighbors) <= most)
  }

  proof if @households >= 150 {
    outlook.figure_decides(@neighbors, @grain_price(), @summer, @households)
  }

  accounts = harvest.reckon(@neighbors, @grain_price(), @summer, @households)
  prove accounts.neighbors.map(neighbor => neighbor.farm)
    == @neighbors.map(neighbor => neighbor.farm)
  prove accounts.neighbors.sum(neighbor => neighbor.farm.wheat_shortage())
    == @neighbors.sum(neighbor => neighbor.farm.wheat_shortage())
  @neighbors = accounts.neighbors
  @treasury = accounts.closing
  @stock = accounts.bread_left()
  @households = accounts.households_fed()
  @books = proof_only(@books.with_harvest(accounts, @households))
  @season = :winter(accounts)
}

pub fn Game.begin_year(edit self) {
  require @season is :winter(_)

  // The kingdom begins the spring with full power, where it spent the winter.
  claim @year == old @year + 1 and @week == 1 and @season is :summer
  claim @flight.position == old @flight.position and not @flight.is_moored()
  claim @flight.power == 8 - @stock / 100

  // The new year's accounts open with just what the last year's left.
  claim old @season is :winter(last_year)
    and @summer == Summer {
      opening: last_year.closing,
      shade_sold: 0,
      paid_early: 0,
      spent_ahead: 0,
      opening_stock: old @stock,
      bought_ahead: 0,
    }

  // Each village sows afresh, and is owed just what the harvest left unpaid.
  claim every at, before in old @neighbors {
    @neighbors[at].owed() == before.owed()
      and @neighbors[at].sold_ahead == 0
      and (before.owed() > 0 or @neighbors[at].goodwill == max(before.goodwill, 25))
      and every field in @neighbors[at].farm.fields { field.real == field.without_kingdom }
  }

  @books = proof_only(@books.with_claims(@neighbors))
  @year += 1
  @week = 1
  @year_weather = weather.for_year(@seed, @year)
  @flight = Flight.new(@flight.position, @stock)
  @summer = Summer { opening: @treasury, opening_stock: @stock }
  @season = :summer
  for edit neighbor in @neighbors { neighbor.begin_year() }
}
