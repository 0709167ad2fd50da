# The Kingdom's Shadow Tax

This is a terminal game in which you steer a floating kingdom over the farms that feed it, and pay
for every field that your shadow darkens.

Your kingdom grows nothing, so it buys its bread from five villages below, and bargains with them by
lowering a basket. Your shadow lengthens just as their wheat ripens, and no rain falls beneath you.
They claim for every bushel that you cost them. But they'll also pay for shade on their pasture in a
drought, and for shelter from hail.

## Winning and losing
You begin with 250 households and 2,000 crowns, and reign for three years of 20 weeks. At each
harvest, every household pays 80 crowns of rent and needs 4 bushels of grain. The villages' claims
are paid first, and what's left buys the grain. A household that you can't feed leaves for good.

You lose if any harvest leaves you fewer than 150 households. You win if the kingdom is still aloft
after the last one, and get a title for how well fed, rich and well liked you ended. Rents alone
seldom pay for both claims and bread, so steer clear of the wheat, and sell your shade.

## Starting a game
Build the game with `stet build`, and run `tmp/main`. It reads and prints whole lines. Add
`--years 1` for a shorter reign, or `--seed 1` to fix the weather. There's no saved game, but the
same seed and orders replay the same reign.

This example waits six weeks for a drought, flies to Yarrow's pasture, sells it the shade at 10
crowns a bushel, and settles with Nettlebed at 14.

```sh
stet build
printf '%s\n' n n n n n n 'fly H5 1' 'sell yarrow 10' 'pay nettlebed 14' |
  tmp/main --seed 1 | tail -n 27
```

It prints the week's page, and the two villages' replies.

```text
   A   B   C   D   E   F   G   H   I   J   K   L   M
1  N   N   N   n   n   n   Q   Q   Q   Q   q   q   q   | N   wheat, by the
2  N   N   @   n   n   n   Q   Q   Q   @   q   q   q   |     village's initial
3  N   N   N   N   n   n.  ^.  Q.  Q.  Q.  Q   q   q   | n   pasture
4  r   r   r   N   N   Y. [y#][y#][y#] T.  T   T   T   | @   the village
5  r   r   r   R   Y   Y. [y#][y#][y#] T.  T   T   T   | ~ ^ water, moor
6  r   @   r   R   ~   ~. [Y.][y:][y.] t.  t   @   T   | [ ] beneath you
7  R   R   R   ~   ~   ~   Y   @   Y   t   t   t   T   | .   thin shade
8  R   R   R   ^   ~   ~   Y   Y   Y   t   t   t   T   | :   half shade
9  R   R   R   ^   ^   ~   Y   Y   ^   ^   ^   ^   ^   | #   deep shade

Village    This week  This year  Grievance  Goodwill  In the basket
Nettlebed         +2         -3          3        60  asks 16, offers 8 each
Quarle            -6          0          0        60  -
Rushby            -2        -30         30        55  asks 16 each
Thorn              0          0          0        60  -
Yarrow           +73        -28         28        56  asks 16, offers 8 each

Over H5 at height 1. Power 4/8 (+4 a week). The basket reaches 6 squares.
Treasury 2,000 crowns. Grain is 16 a bushel. Granary 0/400.

The miller's twins both sign, so that it's legal. Yarrow pays you 730 crowns
for 73 bushels at 10. Goodwill 58, treasury 2,730.

Widow Crake checks the sum twice, and makes her mark. You pay Nettlebed 42
crowns for 3 bushels at 14. Goodwill 60, treasury 2,688.
```

## Reading the page
The map shows the kingdom in brackets, and its shadow around it. The shadow falls further north the
higher you fly, and as the summer wanes. The table then says how you stand with each village.

- **This week** is the bushels that you'll save (+) or spoil (-) if you end the week here.
- **This year** is how far the village's harvest is up or down because of you, so far.
- A **grievance** is the bushels that it has lost by you, and that you haven't paid for.
- **Goodwill** runs from 0 to 100. A friend gives more ground in a bargain, and sells grain cheaper.
- **In the basket** are its terms, in crowns a bushel. It asks a price for its grievance, and offers
  one for what you'll save it this week.

## Giving orders
Each week you fly, bargain, and then let the week pass. A village's initial will do for its name.

| Order | What it does |
|-|-|
| `look F4 3` | Shows the week from over F4 at height 3, without going there. |
| `fly F4 3` | Goes there. A square or a level down takes 1 power, and a level up takes 2. |
| `pay T 14` | Offers Thorn 14 crowns for each bushel of its grievance. |
| `sell T 11` | Asks Thorn 11 crowns for each bushel that you save it this week. |
| `give T` | Lets Thorn have this week's shade for nothing. |
| `buy Y 25` | Buys 25 bushels of Yarrow's old grain for your granary. |
| `unmoor` | Hauls up the basket for 1 power, so that you can fly on. |
| `market` | Shows what old grain costs, and how dear a harvest you could afford. |
| `survey` | Shows the soil, and each harvest with and without you. |
| `next`, or `n` | Lets the week pass, and brings back some power. |
| `help`, `rules`, `quit` | Lists the orders, gives the game's numbers, or ends the game. |

### Bargains and goodwill
Leave the price out of `pay` or `sell` to take the village's own terms. If you haggle, it may reject
your offer, and two rejected offers end its talks for the week.

Deals and gifts win goodwill, while spoiled crops, unpaid grievances and rejected offers cost it.
At 0 a village leaves the basket, and won't bargain or sell you grain for the rest of the year.
After a first rejected offer, you're warned if another would make it leave.

### Flying on
An offer or a purchase moors you until next week, or until you `unmoor`, which you can do more than
once a week. Once you've sold or given shade you can't unmoor that week, since the village is
counting on it. So settle grievances and buy grain first, and sell shade last.

### The granary and the market
Grain starts each year at 16 crowns a bushel and usually ends near 23, so it can pay to buy ahead.
A bushel costs what its village would charge at harvest, at today's market price and goodwill, plus
1 for every full 10 that it has sold you this year. There's no haggling, and it's all or nothing.
The granary holds 400 bushels, but each full 100 takes 1 from the 8 power that you can store. At
harvest the granary is eaten first, and only the rest is bought.

`market` looks at a harvest held when this week ends, with the kingdom where it is now. It gives the
bushels for sale, those that you need beyond the granary, and the highest market price at which
everyone would eat. A village sells at most half its wheat, so a bad year can leave too little,
however rich you are. `market` can't see later weeks, so a good total in spring promises nothing.

### Dying fields
When a week passes, "This year" usually moves by just "This week". But once a field is dying, which
means that it has under 17 bushels left with you or without you, the weather can move it too. If it
will end the week 5 or more from the sum of the two columns, a line under the table says so.

    Yarrow has a dying field, so its year will stand at -66 after this week.

## What's proved
`stet prove` proves these rules of the game's own numbers, for any seed and any orders. No proof
covers the printed text, or rules out a crash.

- A square's shade is the share of it that can't see the sun past the kingdom. Rain is kept from the
  fields in the nine squares beneath the kingdom, and from no others.
- A village claims just what its harvest falls short of the one that it would have had without you,
  from the same sowing and under the same weather. No lost bushel is ever paid for twice.
- "This week" is what your being there does to the crops, give or take a bushel and a loosely
  bounded allowance for soil that you left damper or drier. "This year" ends the week where a dying
  field's line says, or with no line within 4 of the two columns' sum.
- A week that spoils nothing and leaves a village owed nothing costs none of its goodwill.
- A village never takes more for its grievance than it asked. It buys shade at most once a week, for
  just the bushels under "This week", and the kingdom then can't move until the week ends.
- Two rejected offers end a village's talks for the week, however you unmoor and fly. A village that
  has left the basket strikes no bargain and sells no grain.
- Each year's accounts open with what the last year's left, and count every crown once. The granary
  holds all that you've bought less all that's been eaten, and never more than 400.
- Two purchases in a row from one village cost just what one of their total does.
- The harvest pays claims before bread, and buys the cheapest grain first. Nobody goes hungry while
  there's grain for sale that you can still afford.
- If `next` follows `market` in week 20, the harvest offers just the bushels that the market gave.
  Everyone eats exactly when it named a price, and the market price is no higher.
- Unmooring takes exactly 1 power, and moves no crown or bushel. Looking changes nothing, and nor
  does an order that's understood but can't be obeyed.

## What's only tested
`stet test --scripts` runs the tests, which are all that covers the following.

- The reading of orders, the printed pages and warnings, the reason that a refusal gives and the
  closing titles are tested on examples, including the one on this page.
- So are the map, each village's fields, the weather, the villages' secret limits in a bargain, what
  a flight costs and how much power comes back.
- The sun's path, and how much shade, drought and hail do to a field, are compared with a separate
  model.
- An auditor follows whole reigns, and checks what's printed against that model and its own books.
  It takes only the map and each year's weather from the game.
- Simple rulers test the balance on a few seeds, where idling loses and trading wins.

That the treasury never goes below zero is checked as the game runs.

## Where things are
NOTES.md has the rules that must always hold, and the finer ones that this page leaves out. The code
is in src/.

- `vale`, `calendar`, `sun`, `shadow`, `weather`, `crops` and `farm` are nature, and `flight` moves
  the kingdom through it.
- `ledger`, `prices`, `neighbor`, `bargain`, `granary` and `harvest` are money, and `outlook` finds
  the figures for the `market` order.
- `game` holds a reign. Its parts in game/ have the orders, the passing of time, and the promises
  that are proved of one order after another. `books` is a record that only the proofs keep.
- `command` reads a line, `play` answers it, the views word the pages, and only `main` reads or
  prints.
- A module's tests are beside it. Those in play/ type orders at the whole game, with a file for each
  subject, and the auditor is in audit/.

The spec functions, `books`, `nature_model` and the auditor repeat the game's arithmetic on purpose,
and the claims spell out numbers such as 16 and 400 that the code has constants for. Keep them
apart, so that one slip can't change both the code and its check.
