# The Kingdom's Shadow Tax

Steer a floating kingdom over the farms that feed it, paying for every field your shadow darkens.

Each week you spend power to move and change height, and then haggle with five villages by basket.
Your shadow lengthens just as the wheat ripens, and no rain falls beneath you. But villages will pay
for shade on their pasture in a drought, and for shelter from hail. At harvest they make their
claims, and those that still speak to you sell you bread. Keep your people fed for three years.

## Playing

    stet build
    tmp/main
    tmp/main --seed 1 --years 1

It reads and prints whole lines. `help` lists the orders, and `rules` gives the numbers. There's no
saved game, but the same seed and orders replay the same reign. This waits for a drought, flies to
Yarrow's pasture, sells the shade at 10 crowns a bushel and settles with Nettlebed at 14:

    printf '%s\n' n n n n n n 'fly H5 1' 'sell yarrow 10' 'pay nettlebed 14' | tmp/main --seed 1

### Flying on
An offer or a purchase moors you for the week. `unmoor`, or `u`, hauls up the basket for 1 power, so
that you can fly again at the usual cost, until your next offer or purchase. You can do it more than
once a week. No time passes, and the crops grow under the place where you end the week. Villages
don't mind, and don't forget: two rejected offers end a village's talks for the week, wherever you
made them from.

Once you've sold or given shade, you can't unmoor that week, since the village is counting on it.
So settle grievances and buy grain first, and sell shade last.

### Goodwill
Spoiled crops, unpaid grievances and rejected offers cost goodwill. At 0 a village leaves the
basket, and sells you none of this year's grain. Each week counts the smaller of the grievance just
before it passes and just after, so a loss that you make good costs nothing more. After a first
rejected offer, you're warned if another would make the village leave.

### Dying fields
When a week passes, a village's "This year" usually moves by just "This week". But once a field is
dying, the weather can move it too. If it will end the week 5 or more from the sum of the two
columns, a line under the table says where it will stand, for the place shown:

    Yarrow has a dying field, so its year will stand at -66 after this week.

### The granary
Grain starts each year at 16 and usually ends near 23. `buy Y 25` buys 25 bushels of Yarrow's old
grain ahead of that, for a granary that holds 400. Each costs what Yarrow would charge at harvest,
at today's market price and goodwill, plus 1 for every full 10 that it has sold you this year.
There's no haggling, it's all or nothing, and a purchase moors you. Each full 100 bushels aboard
lowers the power that you can store by 1.

At harvest, rents and claims come first. The granary then counts toward the bread, and only the rest
is bought. Bushels too few to keep another household stay aboard for next year.

### The market
`market` lists what each village has sold you and asks next, at today's prices. It then looks at a
harvest held when this week ends, with the kingdom where it is now, so it counts this week's
weather, shade and lost goodwill. It gives the bushels for sale, those that you need beyond the
granary, and the highest market price at which everyone would eat.

Grain can run out. A village sells at most half its wheat, and a bad year can leave too little,
however rich you are. `market` then says that some will go hungry at any price. It can't see later
weeks, so a good total in spring promises nothing.

## What's proved
The proofs cover the rules below. Reading your orders, printing the replies and choosing which
reason a refusal gives are only tested, and no proof rules out a crash.

**Shade and rain**
- A square's shade is the share of it that can't see the sun past the kingdom, in the morning, at
  noon and in the afternoon. The shadow has the same shape wherever you fly at one height, and none
  of it falls to your south. Where the sun stands in each week is only tested.
- A field in the nine squares beneath the kingdom gets no rain, and every other field gets it all.
- In a fair week, shade spoils ripening wheat that has enough moisture for the week. In a drought it
  saves some of a pasture, unless that's lost either way. How much is only tested.

**Claims**
- A village's claim is its harvest without the kingdom less its real one, or nothing if it gained.
  Both grow from the same sowing under the same weather, and a farm that you never cover loses
  nothing by you. That each village farms just its own fields on the map is only tested.
- No lost bushel is paid for twice, in a reign of any length. No payment, added to all the earlier
  ones, is for more bushels than the village had lost by then. No payment or claim is forgotten
  between summer, harvest and the next spring. A loss may still be made good after you've paid.
- At harvest, claims are paid at the market price and before bread. If the treasury and the rents
  can meet them all, none is left unpaid.

**Bargains**
- A village that's in reach and still talking accepts its own terms, if there's something to
  bargain over and you can afford a bushel. It never takes more than it asked.
- A village buys shade at most once a week, and pays for just the bushels under "This week". After a
  sale or a gift, the kingdom can't unmoor or move until the week ends.
- A village counts every offer that it rejects, and forgets none until the week ends, however you
  unmoor and fly. After two it strikes no bargain and sells no old grain.
- Neither unmooring nor flying changes a village's secret limits, which are how far it will haggle.
  That your offers are judged by those limits is only tested.
- "This week" is what you do to the crops, and not what the weather does, to within a bushel. It
  also counts soil that you left damper or drier in earlier weeks, which can outweigh your shade.
  Only a loose bound on that part is proved, and its exact amount is only tested.
- When the week passes, "This year" moves by just "This week", unless one of the village's fields is
  dying (it has under 17 bushels left, or would have without you). Then the weather alone can raise
  a grievance by dozens of bushels, even in a week when you save some.
- Either way, "This year" ends the week where the dying field's line said, or with no line within 4
  of the two columns' sum. A village gets a line only if it has a dying field, and will be 5 or more
  out.
- A village that has left the basket strikes no bargain and sells no grain, and doesn't come back
  before spring. It does come back then if it has been paid in full.

**Goodwill**
- A week costs a village 1 goodwill for every full 6 bushels spoiled under "This week", and 1 for
  every full 20 of the smaller of its grievance just before the week passes and just after.
- So a week that spoils nothing and leaves a village owed nothing costs none of its goodwill.
  Week 20 passes before the harvest pays any claim.

**The treasury**
- Every crown that came or went in a year is in that year's accounts, once. The treasury in spring,
  plus shade sold and rents, less claims paid early, grain bought ahead, and the harvest's claims
  and grain, is what you have left. A bargain is entered at the price really paid, and an offer that
  isn't taken adds nothing.
- The first year's accounts open with 2,000 crowns, and each later year's with just what the last
  year's left.
- At harvest, a village sells at most half its wheat, at a price that goes by the market and its
  goodwill. You buy no more than your households need beyond the granary. Nobody goes hungry while
  there's grain for sale that you could afford.
- The cheapest grain is bought first, and villages with the same price are bought from in the order
  that they're listed. That the list is alphabetical is only tested.

**The granary**
- No bread appears or vanishes. The granary always holds all that you've bought in the reign less
  all that's been eaten, and never more than 400. Each household that stays eats 4 bushels, and none
  leaves while there's enough aboard to keep it.
- You can buy old grain just when the village is in reach and still talking, the grain fits and you
  can afford it. It costs what "Playing" says above.
- A purchase moors you, and changes no crop, claim, goodwill or market price.
- Two purchases in a row from one village cost just what one of their total does, and are allowed
  just when it is. So however you split a purchase, it costs the same.
- You never hold more power than 8, less 1 for each full 100 bushels, and a purchase takes only
  what's above that. How much comes back each week is only tested.

**The market**
- At the figure in `market`, a harvest at the end of this week would feed everyone, and at one crown
  more it wouldn't. Any lower price feeds everyone, and no higher one does. With no figure, some
  would go hungry even at 16.
- The total for sale is half the wheat of each village that this week will leave in the basket, and
  the total needed is 4 bushels a household, less the granary. When less is for sale than is needed,
  some would go hungry at any price.
- If `next` follows `market` in week 20, the harvest offers just the bushels shown, and everyone
  eats exactly when there was a figure and the market price is no higher.

**Flying and time**
- A flight takes its cost in power, and before harvest is refused only if you lack that or are
  moored. No move is free. Its exact cost is only tested, and so is that `fly` always tries the one
  flight that you asked for.
- Hauling up the basket takes exactly 1 power and unmoors you. It changes nothing else, so no crown
  or bushel moves and no time passes. Before harvest it's refused only if you aren't moored, have no
  power, or have sold or given shade that week.
- Looking changes nothing, and nor does an order that can't be obeyed.
- Each week grows every farm once, with that week's weather and the kingdom where you left it.
- Each year's weather is drawn from the seed and that year, whatever you do. Each spring finds the
  kingdom where it wintered, with full power.

## What's only tested or checked
A separate model checks the sun's path, every square's shade from every place in every week, and
what shade, rain and hail do to a field. An auditor plays whole reigns, and checks the printed
forecasts, previews, surveys, markets, terms, receipts, accounts and verdict against that model and
its own calendar, prices, goodwill and books. It takes the map and each year's weather from the
game.

Other tests cover the map and the weather, the reading of orders, the villages' secret limits, the
warning before a last offer, the closing titles, and the rules page's figures for power, crops, the
granary and the harvest. Simple rulers test the balance on a few seeds, so that idling loses and
trading wins. That the treasury never goes below zero is checked as the game runs.

## Where things are
In src/, `sun`, `shadow`, `weather`, `crops` and `farm` are nature. `ledger`, `prices`, `neighbor`,
`bargain`, `granary` and `harvest` are money, and `outlook` finds the market's totals and figure.
`game` holds a reign, `play` answers a line, and only `main` reads or prints. `books` is the record
of a reign that the proofs keep, and isn't in the built game.
