// A reign's books, which exist only in proofs. They're written up from the deals that the player is
// told of and from the harvests, and never from the ledgers or the treasury that they're to check.
import ./harvest { Accounts, cost }
import ./neighbor { Deal, Neighbor }

// `lost_by_then` is all that the village had lost in the reign when it was paid.
pub spec data Receipt { deal: Deal, lost_by_then: Int }

// One village's page. `claims` has the loss at each past year's harvest.
pub spec data Tally { receipts: List<Receipt>, claims: List<Int> }

// `income` is rents and fees for shade. The tallies are in the order of Village.all.
pub spec data Books {
  tallies: List<Tally>,
  income: Int,
  spent_on_grain: Int,
  bushels_bought: Int,
  bushels_eaten: Int,
}

pub spec fn Tally.bushels(self) -> Int { @receipts.sum(receipt => receipt.deal.bushels) }

pub spec fn Tally.crowns(self) -> Int {
  @receipts.sum(receipt => receipt.deal.bushels * receipt.deal.price)
}

// No payment, together with all those before it, is for more bushels than had been lost by then.
pub spec fn Tally.pays_nothing_twice(self) -> Bool {
  every at, receipt in @receipts {
    paid_before = @receipts[..at].sum(earlier => earlier.deal.bushels)
    0 <= receipt.deal.bushels <= max(receipt.lost_by_then - paid_before, 0)
  }
}

pub spec fn Tally.with_payment(self, deal: Deal, standing_loss: Int) -> Tally {
  receipt = Receipt { deal, lost_by_then: @claims.sum() + standing_loss }
  Tally { receipts: @receipts + [receipt], claims: @claims }
}

pub spec fn Books.blank(villages: Size) -> Books {
  Books {
    tallies: range_list(0, villages).map(_ => Tally { receipts: [], claims: [] }),
    income: 0,
    spent_on_grain: 0,
    bushels_bought: 0,
    bushels_eaten: 0,
  }
}

pub spec fn Books.balance(self) -> Int {
  @income - @spent_on_grain - @tallies.sum(tally => tally.crowns())
}

pub spec fn Books.with_payment(self, at: Int, deal: Deal, standing_loss: Int) -> Books {
  require 0 <= at < @tallies.size

  claim result.balance() == @balance() - deal.bushels * deal.price

  Books {
    ..self,
    tallies: @tallies.with_item_at(at, @tallies[at].with_payment(deal, standing_loss)),
  }
}

pub spec fn Books.with_sale(self, deal: Deal) -> Books {
  Books { ..self, income: @income + deal.bushels * deal.price }
}

pub spec fn Books.with_purchase(self, bushels: Int, crowns: Int) -> Books {
  Books {
    ..self,
    spent_on_grain: @spent_on_grain + crowns,
    bushels_bought: @bushels_bought + bushels,
  }
}

// `households` is those that stay for the winter.
pub spec fn Books.with_harvest(self, accounts: Accounts, households: Int) -> Books {
  require accounts.payments.size == accounts.neighbors.size == @tallies.size

  claim result.balance()
      == @balance() + accounts.rents - cost(accounts.payments) - cost(accounts.purchases) by {
    payments_add_up(@tallies, accounts.payments, result.tallies)
  }

  Books {
    tallies: range_list(0, @tallies.size).map(
      at => @tallies[at].with_payment(accounts.payments[at], accounts.neighbors[at].farm.loss())
    ),
    income: @income + accounts.rents,
    spent_on_grain: @spent_on_grain + cost(accounts.purchases),
    bushels_bought: @bushels_bought + accounts.purchases.sum(deal => deal.bushels),
    bushels_eaten: @bushels_eaten + households * 4,
  }
}

pub spec fn Books.with_claims(self, neighbors: [Neighbor]) -> Books {
  require neighbors.size == @tallies.size

  tallies = range_list(0, @tallies.size)
    .map(at => Tally { ..@tallies[at], claims: @tallies[at].claims + [neighbors[at].farm.loss()] })
  Books { ..self, tallies }
}

proof fn payments_add_up(before: [Tally], payments: [Deal], after: [Tally]) {
  require before.size == payments.size == after.size
  require every at, deal in payments {
    after[at].crowns() == before[at].crowns() + deal.bushels * deal.price
  }

  claim after.sum(tally => tally.crowns()) == before.sum(tally => tally.crowns()) + cost(payments)

  if payments.size > 0 { payments_add_up(before[1..], payments[1..], after[1..]) }
}
