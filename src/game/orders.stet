// The orders that the player gives within a week.
part of game

pub fn Game.fly(edit self, target: Position) {
  proved require @season is :summer

  spec cost = (old @flight).cost_to(target)
  claim succeeds == (not (old @flight).is_moored() and cost <= old @flight.power)
  claim if succeeds {
    @flight.position == target and @flight.power == old @flight.power - cost
  }

  // Flying elsewhere draws no new secret limits.
  claim every village: Village { @stance(village) == (old self).stance(village) }

  @flight.fly(target)
}

pub fn Game.unmoor(edit self) {
  proved require @season is :summer

  // The basket comes up whenever there's power to haul it, unless a village has this week's shade.
  claim succeeds
    == ((old @flight).is_moored()
      and old @flight.power >= 1
      and every neighbor in old @neighbors { not neighbor.has_shade_this_week })
  claim if succeeds {
    not @flight.is_moored() and @flight.power == old @flight.power - 1
  }

  // No crown or bushel moves, no time passes, and no village minds or forgets anything.
  claim identical(self, Game { ..old self, flight: @flight })
  claim every village: Village { @stance(village) == (old self).stance(village) }

  @flight.unmoor()
}

// The village counts the offer if it rejected it, and no other count changes.
spec fn counts_rejection(
  before: [Neighbor],
  after: [Neighbor],
  village: Village,
  was_rejected: Bool,
) -> Bool {
  before.size == after.size and every at, neighbor in before {
    after[at].rejections_this_week - neighbor.rejections_this_week
      == if was_rejected and at == Int(village) { 1 } else { 0 }
  }
}

pub fn Game.pay(edit self, village: Village, offer: Price?) -> Outcome {
  proved require @season is :summer

  // A village accepts its own terms, which are the market price, and never takes more.
  spec before = (old self).neighbor(village)
  spec asked = (old self).grain_price()
  claim if will_talk(before, old @flight.position)
      and before.grievance() > 0
      and asked <= old @treasury
      and (offer else asked) >= asked {
    succeeds and result is :struck(deal) and deal.price == asked
  }

  claim if succeeds and result is :struck(deal) {
    1 <= deal.price <= asked
      and @treasury == old @treasury - deal.bushels * deal.price
      and @neighbor(village).owed() == before.owed() - deal.bushels
  }

  // The accounts take what was really paid, and nothing if there was no deal.
  claim @summer.paid_early - old @summer.paid_early
    == if succeeds and result is :struck(deal) { deal.bushels * deal.price } else { 0 }

  claim counts_rejection(old @neighbors, @neighbors, village, succeeds and result is :rejected(_))
  claim if not will_talk(before, old @flight.position) { fails }
  claim if succeeds { @flight.is_moored() }

  sky = @sky()
  terms = @stance(village).damages
  outcome = bargain.pay(edit @neighbors[Int(village)], edit @treasury, sky, terms, offer)
  if outcome is :struck(deal) {
    @summer.paid_early += deal.crowns()
    @books = proof_only(@books.with_payment(Int(village), deal, before.farm.loss()))
  }

  @flight.moor()
  outcome
}

pub fn Game.sell(edit self, village: Village, demand: Crowns?) -> Outcome {
  proved require @season is :summer

  // A village accepts its own terms of half the market price, and never pays over the whole.
  spec before = (old self).neighbor(village)
  spec offered = (old self).grain_price() / 2
  claim if will_talk(before, old @flight.position)
      and not before.has_shade_this_week
      and before.gain_under((old self).sky()) > 0
      and (demand else offered) <= offered {
    succeeds and result is :struck(deal) and deal.price == (demand else offered)
  }

  claim if succeeds and result is :struck(deal) { 0 <= deal.price <= (old self).grain_price() }

  // It pays for what this week will bring it with the kingdom where it is now.
  claim if succeeds and result is :struck(deal) {
    deal.bushels == before.gain_under((old self).sky())
      and @treasury == old @treasury + deal.bushels * deal.price
      and @flight.position == old @flight.position
      and @neighbor(village).has_shade_this_week
  }

  // The accounts take what the village really paid, and nothing if there was no deal.
  claim @summer.shade_sold - old @summer.shade_sold
    == if succeeds and result is :struck(deal) { deal.bushels * deal.price } else { 0 }

  claim counts_rejection(old @neighbors, @neighbors, village, succeeds and result is :rejected(_))
  claim if not will_talk(before, old @flight.position) or before.has_shade_this_week { fails }
  claim if succeeds { @flight.is_moored() }

  sky = @sky()
  terms = @stance(village).fee
  outcome = bargain.sell(edit @neighbors[Int(village)], edit @treasury, sky, terms, demand)
  if outcome is :struck(deal) {
    @flight.hold_shade()
    @summer.shade_sold += deal.crowns()
    @books = proof_only(@books.with_sale(deal))
  }

  @flight.moor()
  outcome
}

// Returns what the grain cost.
pub fn Game.buy(edit self, village: Village, count: Count) -> Crowns {
  proved require @season is :summer

  // A village that will talk sells any amount that fits and that the treasury can pay for.
  spec before = (old self).neighbor(village)
  spec asked =
    granary.charge(market_price(old @neighbors), before.goodwill, before.sold_ahead, count)
  claim succeeds
    == (will_talk(before, old @flight.position)
      and old @stock + count <= 400
      and asked <= old @treasury)

  // It's all or nothing.
  claim if fails { identical(self, old self) }
  claim if succeeds {
    result == asked and @treasury == old @treasury - asked and @stock == old @stock + count
  }

  // It moors the kingdom, and takes only the power that can no longer be stored.
  claim @flight.position == old @flight.position
  claim if succeeds {
    @flight.is_moored() and @flight.power == min(old @flight.power, 8 - @stock / 100)
  }

  // Crops, claims, goodwill and the market price are as they were.
  claim market_price(@neighbors) == market_price(old @neighbors)
  claim if succeeds {
    every at, neighbor in old @neighbors {
      @neighbors[at].has_only_sold(neighbor, if at == Int(village) { count } else { 0 })
    }
  }

  price = @grain_price()
  edit seller = @neighbors[Int(village)]
  crowns = granary.buy(edit seller, edit @treasury, edit @stock, @flight.position, price, count)
  @summer.spent_ahead += crowns
  @summer.bought_ahead += count
  @books = proof_only(@books.with_purchase(count, crowns))
  @flight.weigh_down(@stock)
  @flight.moor()
  crowns
}
