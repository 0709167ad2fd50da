# Notes

## Open questions about the spec
None.

## Rules that must always hold
1. A village claims only the difference between its real harvest and its harvest under the same
   weather without the kingdom.
2. No lost bushel is paid for twice.
3. Shade comes from the kingdom's position, its height and the sun. Rain is blocked directly
   beneath the kingdom, and nowhere else.
4. I never spend power or crowns that I don't have, and an order that can't be obeyed costs nothing.
5. The harvest accounts add up: every crown that came or went in a year is in that year's accounts,
   once, and the first seven rows of the table of crowns add up to the eighth.
6. A village that has left the basket neither bargains nor sells me grain.
7. What I'm told that I'll save or spoil in a week is what I do, and not what the weather does.
8. Shade that I've sold stays where I sold it until the week ends.
9. A village's unpaid claim is paid at harvest, before the harvest's bread, if the treasury can meet
   it.
10. Each year's accounts open with just what the last year's left, and the first with 2,000 crowns.
11. No bread appears or vanishes. The granary always holds all that I've bought in the reign less
    all that's been eaten, and never more than 400.
12. Splitting a purchase into several, one straight after another, never changes what it costs.
13. What `market` says is true of a harvest held when this week ends. If I type `next` straight
    after it in week 20, the harvest offers just the bushels shown, and everyone eats exactly when
    there was a figure and the market price is no higher.
14. Hauling up the basket takes exactly 1 power, and moves no crown or bushel.
15. Hauling up the basket never wins me a fresh hearing. Two rejected offers end a village's talks
    for the week, wherever I made them from.
16. A week that spoils nothing and leaves a village owed nothing costs me none of its goodwill.
17. When a week passes, "This year" is what the dying field's line said, or with no line is within 4
    of the sum of "This week" and "This year".

## Other rules that a player would notice
The game's own `rules` page (src/manual.stet) gives the numbers, and has to change when they do.
- The kingdom is three squares on a side, and all of it stays over the vale. Its shadow needn't.
- It stores up to 8 power, less 1 for each full 100 bushels aboard, and loses any more at once. It
  begins each spring full, where it spent the winter.
- The three-week forecast is always right. Each year has its own weather, with two droughts and
  two hailstorms.
- The basket reaches a village's houses from 7 squares away, less the height. Harvest business is
  done at any distance.
- `unmoor` is refused for the first of these: the basket is already up, I have no power, I've sold
  or given shade this week. A rejected offer of shade doesn't stop it.
- While I'm moored, a refused flight and a look from elsewhere both point me to `unmoor`, even if I
  have no power for it. Once I've sold or given shade, they say that I'm moored until next week.
- Each village has a secret limit, from its character, its goodwill and the week's mood. It always
  accepts its own terms, and takes no more than it asked even if it's offered more.
- Each deal's goodwill is rounded down by itself, so a small gift or payment earns none.
- A rejected offer costs 3 goodwill. A first that leaves 1 to 3 warns that another will make the
  village leave the basket, and one that leaves more warns that it will walk away.
- A week costs 1 goodwill for every full 6 bushels that it spoils, and 1 for every full 20 of the
  smaller of the grievance just before it passes and just after. Week 20 passes before the harvest
  pays any claim, so a grievance that only the harvest settles still counts.
- A village leaves the basket when it runs out of goodwill. It keeps its claim, which still falls
  due at harvest.
- A village has one harvest, its wheat and hay together, so saved hay offsets spoiled wheat. One
  village's gain never offsets another's loss, and one year's gain never offsets another year's.
- A payment covers as much of the grievance as the treasury can.
- A summer payment is an advance, since the loss is only known at harvest. Any excess is credit
  against the village's later claims, and is never returned in coin.
- "This week" is what the standing crops would lose if there had never been a kingdom, less what
  they do lose. It's what a village buys, and what it takes offense at. The weeks add up to "This
  year" until a field is dying in either harvest, and rounding can make any of them a bushel out.
- A dying field's line appears just when the year will end the week 5 or more from that sum, either
  way. It appears in week 20 too, and for a village that won't talk. The lines are alphabetical.
- A week's bargain counts the soil that earlier weeks left damp or dry. So a village may buy though
  you cover none of its fields, or while your shadow is harming it. And it may not buy shade that
  helps it, if soil that you kept the rain off costs it as much.
- Each week's rescue of a standing crop may be sold, even if the crop would have died by now without
  earlier shade. There's no refund if the weather or the kingdom spoils it later.
- Saved bushels count against a village's loss whether they were sold, given or never bargained for.
- A bushel bought ahead costs the village's harvest price, at today's market price and goodwill,
  plus 1 for every full 10 that it has sold me since spring. Goodwill that paying its claim would
  win doesn't count until it's paid.
- Grain bought ahead is old grain, so it changes no crop, claim, goodwill, market price or harvest
  offer. A purchase moors me, and a refused one doesn't.
- `buy` is all or nothing. It's refused for the first of these: a missing or bad count, a name
  that's no village's, a village that won't talk, too little room, too few crowns. A whole number is
  a good count however long it is.
- An order that can't be read, such as `buy y 0` or `pay y 0`, is told so even in winter.
- The harvest in `market` collects the rents and pays the claims, with the goodwill that they win.
  A village that this week will drive from the basket sells nothing at it, though it still sells old
  grain today.
- With no figure, `market` says that some will go hungry "at any price" if less is for sale than is
  needed, and otherwise "even at 16".
- At harvest the granary is eaten first, and only the rest is bought. It's never taken for claims,
  and stays mine if its seller leaves the basket.
- At harvest the cheapest grain is bought first, and villages with the same price are bought from in
  alphabetical order.
- When bread is short, all that I can afford is bought, and up to three bushels that are too few to
  keep another household stay in the granary.
- If the treasury can't meet every claim at harvest, villages are paid in alphabetical order.
- The table of crowns has eight rows: "Treasury in spring", "Shade sold", "Claims paid early",
  "Grain bought ahead", "Rents", the claims at the market price, "Grain" and "Crowns left".
- The table of bushels follows it, with "Granary in spring", "Bought ahead", "Bought at harvest",
  "Eaten" and "Bushels left". In both tables, an empty row shows 0.
- "Bread is short" counts the granary too, and "Up come" counts only what's bought at harvest.
- "Shade sold" is all that villages paid for shade in the year's weeks 1 to 20, and "Claims paid
  early" is all that `pay` cost in them, at the prices really paid. Gifts, rejected offers and
  orders that can't be obeyed add nothing.
- A payment counts in the year when the crowns left the treasury, even if it settles an older debt
  or ends up as credit. Using that credit later moves no crowns.
- A village that's paid in full begins the spring with at least 25 goodwill.
- The ruler's closing title goes by whether every household was fed, whether the treasury holds
  6,000 crowns, and whether all villages use the basket with a mean goodwill of at least 70.
- Blank lines are ignored. `quit` or the end of input ends the game at once, with exit code 0.
