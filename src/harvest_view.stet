// The harvest accounts, and the end of the reign.
import unicode
import ./game { Game, first_households }
import ./harvest { Accounts, bushels_per_household }
import ./neighbor { Deal, Neighbor }
import ./wording { bushels, crowns, figures, paragraph, signed }

pub fn page(accounts: Accounts, year: Int) -> Text {
  "== Harvest accounts, year {year} ==\n"
    + "{claims(accounts)}\n{grain(accounts)}\n{treasury(accounts)}\n{granary(accounts)}\n"
    + bread(accounts)
}

fn claims(accounts: Accounts) -> Text {
  var rows: List<List<Text>> = [
    ["Bushels", "Without you", "Reaped", "Claim", "Prepaid", "Paid now", "Crowns"],
  ]
  var remarks = ""
  for at, neighbor in accounts.neighbors {
    farm = neighbor.farm
    payment = accounts.payments[at]
    prepaid = neighbor.ledger.paid - payment.bushels - neighbor.ledger.claimed
    rows.push(figures(neighbor.village.title, [
      farm.harvest_without_kingdom(),
      farm.harvest(),
      farm.loss(),
      prepaid,
      payment.bushels,
      payment.crowns(),
    ]))
    remarks.add(carried_forward(neighbor))
  }

  unicode.format_table(rows, [:left, :right, :right, :right, :right, :right, :right]) + remarks
}

fn carried_forward(neighbor: Neighbor) -> Text {
  title = neighbor.village.title
  credit = neighbor.credit()
  if credit > 0 {
    return "{title} credits you with {bushels(credit)} against later claims.\n"
  }

  if neighbor.grievance() > 0 {
    return "You still owe {title} for {bushels(neighbor.grievance())}.\n"
  }

  ""
}

fn grain(accounts: Accounts) -> Text {
  var rows: List<List<Text>> = [
    ["Grain", "For sale", "Price", "Bought", "Crowns", "Goodwill", "Uses the basket"],
  ]
  for at, neighbor in accounts.neighbors {
    lot = accounts.lots[at]
    purchase = accounts.purchases[at]
    var row = figures(neighbor.village.title, [
      lot.bushels,
      lot.price,
      purchase.bushels,
      purchase.crowns(),
      neighbor.goodwill,
    ])
    row.push(if neighbor.uses_basket() { "yes" } else { "NO" })
    rows.push(row)
  }

  unicode.format_table(rows, [:left, :right, :right, :right, :right, :right])
}

fn cost(deals: [Deal]) -> Int { deals.sum(deal => deal.crowns()) }

fn treasury(accounts: Accounts) -> Text {
  rows: List<List<Text>> = [
    ["Treasury in spring", accounts.summer.opening.with_commas()],
    ["Shade sold", signed(accounts.summer.shade_sold)],
    ["Claims paid early", signed(-accounts.summer.paid_early)],
    ["Grain bought ahead", signed(-accounts.summer.spent_ahead)],
    ["Rents", signed(accounts.rents)],
    ["Claims, at the market price of {accounts.grain_price}", signed(-cost(accounts.payments))],
    ["Grain", signed(-cost(accounts.purchases))],
    ["Crowns left", accounts.closing.with_commas()],
  ]

  unicode.format_table(rows, [:left, :right])
}

fn granary(accounts: Accounts) -> Text {
  rows: List<List<Text>> = [
    ["Granary in spring", accounts.summer.opening_stock.with_commas()],
    ["Bought ahead", signed(accounts.summer.bought_ahead)],
    ["Bought at harvest", signed(accounts.bread_bought())],
    ["Eaten", signed(-accounts.bread_eaten())],
    ["Bushels left", accounts.bread_left().with_commas()],
  ]

  unicode.format_table(rows, [:left, :right])
}

fn bread(accounts: Accounts) -> Text {
  short = accounts.bread_short()
  if short == 0 {
    return "Up come {bushels(accounts.bread_bought())}, and every household has its bread."
  }

  hungry = short.ceil_div(bushels_per_household).with_noun("household", "households")
  "Bread is {bushels(short)} short. You watch {hungry} climb down the rope."
}

table epithet(is_loved: Bool, is_rich: Bool, fed_all: Bool) -> Str {
  true  | true  | true  => "the Welcome Cloud. Children run to stand in your shadow"
  true  | false | true  => "the Open-Handed. Your roof leaks, but they sing about you below"
  false | true  | true  => "the Long Shadow. The vault is full, and nobody waves"
  false | false | true  => "the Passing Weather. The vale has seen worse"
  true  | _     | false => "the Well-Meaning. The vale thinks better of you than your bakers do"
  false | _     | false => "the Lean. Nobody ate well, above or below"
}

const loved_goodwill = 70
const rich_treasury = 6000

fn closing_title(neighbors: [Neighbor], crowns_left: Int, households: Int) -> Text {
  mean_goodwill = neighbors.sum(neighbor => neighbor.goodwill) / neighbors.size
  is_loved = neighbors.all(neighbor => neighbor.uses_basket()) and mean_goodwill >= loved_goodwill
  epithet(is_loved, crowns_left >= rich_treasury, households == first_households)
}

pub fn verdict(game: Game) -> Text {
  if game.is_deserted() {
    return paragraph(
      "Too few hands are left to tend the engines. The kingdom sinks through the autumn and settles in the mere, and Rushby sends a claim for the eels. You have lost."
    )
  }

  friends = game.neighbors.count(neighbor => neighbor.uses_basket())
  name = closing_title(game.neighbors, game.treasury, game.households)
  paragraph(
    "Your reign ends with the kingdom aloft, {game.households} households fed, {crowns(game.treasury)} in the treasury and {friends} of {game.neighbors.size} villages still using the basket. The chronicles call you {name}."
  )
}
