# Notes

## Rules that must always hold
1. Shade comes from the kingdom's position, its height and the sun. Rain is blocked directly
   beneath the kingdom, and nowhere else.
2. A village claims only the difference between its real harvest and its harvest under the same
   weather without the kingdom.
3. No lost bushel is paid for twice. An unpaid claim is paid at harvest, before the harvest's bread,
   if the treasury can meet it.
4. I never spend power or crowns that I don't have, and an order that can't be obeyed costs nothing.
5. Each year's accounts open with just what the last year's left, and the first with 2,000 crowns.
   Every crown that came or went that year is in them once, so their rows add up to what's left.
6. No bread appears or vanishes. The granary always holds all that I've bought in the reign less
   all that's been eaten, and never more than 400.
7. Splitting a purchase into several, one straight after another, never changes what it costs.
8. "This week" is what I do, and not what the weather does. When the week passes, "This year" is
   what the dying field's line said, or with no line is within 4 of the two columns' sum.
9. A week that spoils nothing and leaves a village owed nothing costs me none of its goodwill.
10. A village that has left the basket neither bargains nor sells me grain.
11. Shade that I've sold stays where I sold it until the week ends.
12. Hauling up the basket takes exactly 1 power, moves no crown or bushel, and wins me no fresh
    hearing. Two rejected offers end a village's talks for the week, wherever I made them from.
13. What `market` says is true of a harvest held when this week ends. If I type `next` straight
    after it in week 20, the harvest offers just the bushels shown, and everyone eats exactly when
    there was a figure and the market price is no higher.

## Other rules that a player would notice
The game's own `rules` page (src/manual.stet) gives the numbers, and has to change when they do.

### Flying
- The kingdom is three squares on a side, and all of it stays over the vale. Its shadow needn't.
- It begins each spring with full power, where it spent the winter. Power that a heavier granary
  leaves no room for is lost at once.
- The basket reaches a village's houses from 7 squares away, less the height. Harvest business is
  done at any distance.
- `unmoor` is refused for the first of these: the basket is already up, I have no power, I've sold
  or given shade this week. A rejected offer of shade doesn't stop it.
- While I'm moored, a refused flight and a look from elsewhere both point me to `unmoor`, even if I
  have no power for it. Once I've sold or given shade, they say that I'm moored until next week.

### Weather and crops
- The three-week forecast is always right. Each year has its own weather, with two droughts and
  two hailstorms, whatever I do.
- A village has one harvest, its wheat and hay together, and saved bushels offset its loss whether
  they were sold, given or never bargained for. A gain never offsets another village's loss, or
  another year's.
- "This week" is what the standing crops would lose if there had never been a kingdom, less what
  they do lose, and rounding can make it a bushel out. It counts the soil that earlier weeks left
  damp or dry. So a village may buy though I cover none of its fields or my shadow is harming it,
  and may not buy shade that helps it.
- A dying field's line is for the place shown, and for a jump either way. It appears in week 20 too,
  and for a village that won't talk. The lines are alphabetical.

### Bargains and goodwill
- Each village has a secret limit, from its character, its goodwill and the week's mood, wherever I
  fly. It always accepts its own terms.
- Each week's rescue of a standing crop may be sold, even if the crop would have died by now without
  earlier shade. There's no refund if the weather or the kingdom spoils it later.
- A summer payment covers as much of the grievance as the treasury can, and is an advance, since the
  loss is only known at harvest. Any excess is credit against the village's later claims, and is
  never returned in coin.
- A rejected offer costs 3 goodwill. A week costs 1 for every full 6 bushels spoiled under "This
  week", and 1 for every full 20 of the smaller of the grievance just before it passes and just
  after. Week 20 passes before the harvest pays any claim. What a deal earns is rounded down by
  itself, so a small gift or payment earns none.
- A village that leaves the basket keeps its claim, which still falls due at harvest. Any village
  that's paid in full begins the spring with at least 25 goodwill.

### Grain
- `buy` is refused for the first of these: a missing or bad count, a name that's no village's, a
  village that won't talk, too little room, too few crowns. A whole number is a good count however
  long it is.
- Grain bought ahead is old grain, so it changes no crop, claim, goodwill, market price or harvest
  offer. It's never taken for claims, and stays mine if its seller leaves the basket.
- The harvest in `market` collects the rents and pays the claims, with the goodwill that they win.
  A village that this week will drive from the basket sells nothing at it, though it still sells old
  grain today. With no figure, some will go hungry "at any price" if less is for sale than is
  needed, and otherwise "even at 16".

### The harvest
- Alphabetical order settles who is paid first when the treasury can't meet every claim, and who
  sells first among villages with the same price.
- When bread is short, all that I can afford is bought, and up to three bushels that are too few to
  keep another household stay in the granary. "Bread is short" counts the granary too, and "Up come"
  counts only what's bought at harvest.
- The table of crowns has "Treasury in spring", "Shade sold", "Claims paid early", "Grain bought
  ahead", "Rents", the claims at the market price, "Grain" and "Crowns left". The table of bushels
  follows, with "Granary in spring", "Bought ahead", "Bought at harvest", "Eaten" and "Bushels
  left". An empty row shows 0.
- A deal is in the accounts at the price really paid, in the year when the crowns moved, even if it
  settles an older debt or ends up as credit. Gifts, rejected offers and using credit add nothing.
- The closing title goes by whether every household was fed, whether the treasury holds 6,000
  crowns, and whether all villages use the basket with a mean goodwill of at least 70.

### Typing
- In winter, the orders of a week wait for spring. One that can't be read, such as `buy y 0` or
  `pay y 0`, is still told so.
- Blank lines are ignored. `quit` or the end of input ends the game at once, with exit code 0. A bad
  option, such as `--years 0`, exits with 2.
