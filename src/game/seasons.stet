// How time passes: a week, the harvest and the spring.
part of game

pub fn Game.end_week(edit self) {
  require @season is :summer

  claim @is_a_week_after(old self)

  // Every farm grows by one week, under the sky that was shown and bargained over.
  spec shown = (old self).sky()
  claim every at, before in old @neighbors {
    @neighbors[at].farm == before.farm.grown(shown.week, shown.weather, shown.kingdom)
  }

  // A week that spoils nothing and leaves a village owed nothing costs none of its goodwill.
  claim every at, before in old @neighbors {
    if before.gain_under(shown) >= 0
        and before.ledger.claimed + @neighbors[at].farm.loss() <= before.ledger.paid {
      @neighbors[at].goodwill == before.goodwill
    }
  }

  // Only the harvest moves crowns or households.
  spec sellers = (old self).neighbors_at_weeks_end()
  claim match @season {
    :summer => @treasury == old @treasury and @households == old @households
    :winter(accounts) => is_reckoning(accounts, sellers, old @summer, old @households)
      and @has_reaped(old self, accounts)
      and @has_paid_claims(accounts)
  }

  @neighbors = @neighbors_at_weeks_end()
  @flight.pass_week(@stock)
  if @week < last_week { @week += 1 } else { @reap() }
}

// The calendar moves on, and the kingdom is free to fly from where it was left.
spec fn Game.is_a_week_after(self, before: Game) -> Bool {
  is_next = if before.week < 20 {
    @week == before.week + 1 and @season is :summer
  } else {
    @season is :winter(_)
  }

  is_next
    and @year == before.year
    and @flight.position == before.flight.position
    and @flight.mooring == :free
}

// The accounts are those of a harvest among these villages, such as the market's figures are about.
spec fn is_reckoning(
  accounts: Accounts,
  neighbors: List<Neighbor>,
  summer: Summer,
  households: Households,
) -> Bool {
  harvest.reckon(neighbors, accounts.grain_price, summer, households) returns _
    and harvest.reckon(neighbors, accounts.grain_price, summer, households) == accounts
}

// The accounts run from the treasury as it was to the treasury as it is, and no household leaves
// while there's bread aboard that would keep it.
spec fn Game.has_reaped(self, before: Game, accounts: Accounts) -> Bool {
  accounts.summer.balance() == before.treasury
    and accounts.rents == before.households * 80
    and @treasury
      == before.treasury + accounts.rents - cost(accounts.payments) - cost(accounts.purchases)
    and (@households == before.households or (@households < before.households and @stock < 4))
}

// Claims are paid at the market price, and one is left unpaid only if the crowns ran out on it.
spec fn Game.has_paid_claims(self, accounts: Accounts) -> Bool {
  funds = accounts.summer.balance() + accounts.rents
  accounts.grain_price == market_price(@neighbors)
    and accounts.payments.size == @neighbors.size
    and every at, neighbor in @neighbors {
      accounts.payments[at].price == accounts.grain_price
        and (neighbor.owed() == 0
          or funds - cost(accounts.payments[..at + 1]) < accounts.grain_price)
    }
}

fn Game.reap(edit self) {
  proved require @season is :summer and not @flight.is_moored()

  claim @season is :winter(accounts) and accounts.grain_price == market_price(@neighbors)
  claim every at, before in old @neighbors { @neighbors[at].farm == before.farm }
  claim @season is :winter(accounts)
    and is_reckoning(accounts, old @neighbors, old @summer, old @households)

  accounts = harvest.reckon(@neighbors, @grain_price(), @summer, @households)
  prove accounts.neighbors.map(neighbor => neighbor.farm)
    == @neighbors.map(neighbor => neighbor.farm)
  prove accounts.neighbors.sum(neighbor => neighbor.farm.wheat_shortage())
    == @neighbors.sum(neighbor => neighbor.farm.wheat_shortage())
  @neighbors = accounts.neighbors
  @treasury = accounts.closing
  @stock = accounts.bread_left()
  @households = accounts.households_fed()
  @books = proof_only(@books.with_harvest(accounts, @households))
  @season = :winter(accounts)
}

pub fn Game.begin_year(edit self) {
  require @season is :winter(_)

  // The kingdom begins the spring with full power, where it spent the winter.
  claim @year == old @year + 1 and @week == 1 and @season is :summer
  claim @flight.position == old @flight.position and not @flight.is_moored()
  claim @flight.power == 8 - @stock / 100

  // The new year's accounts open with just what the last year's left.
  claim old @season is :winter(last_year)
    and @summer == Summer {
      opening: last_year.closing,
      shade_sold: 0,
      paid_early: 0,
      spent_ahead: 0,
      opening_stock: old @stock,
      bought_ahead: 0,
    }

  // Each village sows afresh, and is owed just what the harvest left unpaid.
  claim every at, before in old @neighbors {
    @neighbors[at].owed() == before.owed()
      and @neighbors[at].sold_ahead == 0
      and (before.owed() > 0 or @neighbors[at].goodwill == max(before.goodwill, 25))
      and every field in @neighbors[at].farm.fields { field.real == field.without_kingdom }
  }

  @books = proof_only(@books.with_claims(@neighbors))
  @year += 1
  @week = 1
  @year_weather = weather.for_year(@seed, @year)
  @flight = Flight.new(@flight.position, @stock)
  @summer = Summer { opening: @treasury, opening_stock: @stock }
  @season = :summer
  for edit neighbor in @neighbors { neighbor.begin_year() }
}
