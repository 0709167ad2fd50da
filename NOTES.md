# Notes

## Open questions about the spec
- **What if bushels are paid for in summer, and turn out not to be lost?** Bargains are weekly, but
  the loss is only known at harvest. Here a weekly payment is an advance that the player chooses to
  make. Any excess is credited against the village's later claims, and is never returned in coin.
- **Does saved pasture count against spoiled wheat?** Here it does: a village has one harvest, its
  wheat and hay together, in bushels. One village's gain never offsets another's loss, and one
  year's gain never offsets another year's.
- **What does it mean to stop lowering grievances into the basket?** Here the village has run out
  of goodwill. It neither bargains nor sells grain, but its claim still falls due at harvest.
- **Should a week's bargain count the soil that earlier weeks left damp or dry?** Here it does. So a
  village may buy though you cover none of its fields, or while your shadow is harming it. And it
  may not buy shade that helps it, if soil that you kept the rain off costs it as much. The other
  way is to bargain only over what this week's cover does. A trader would sell about 2% less.
- **May a bushel be sold as saved more than once?** Here it may: a village pays for each week's
  rescue of a standing crop, even one that would have died by now without earlier shade. It gets no
  refund if the weather or the kingdom spoils that crop later.
- **Should the harvest accounts list the summer's bargains in crowns?** Here they don't. They open
  with the treasury as it stands after week 20, and show advances only as prepaid bushels. So last
  year's closing sum and this year's opening one differ by crowns that only the receipts explain.

## Rules that must always hold
1. A village claims only the difference between its real harvest and its harvest under the same
   weather without the kingdom.
2. No lost bushel is paid for twice.
3. Shade comes from the kingdom's position, its height and the sun. Rain is blocked directly
   beneath the kingdom, and nowhere else.
4. I never spend power or crowns that I don't have, and an order that can't be obeyed costs nothing.
5. The harvest accounts add up: every crown that came or went at harvest is in them.
6. A village that has left the basket neither bargains nor sells me grain.
7. What I'm told that I'll save or spoil in a week is what I do, and not what the weather does.
8. Shade that I've sold stays where I sold it until the week ends.
9. A village's unpaid claim is paid at harvest, before any bread, if the treasury can meet it.

## Other rules that a player would notice
The game's own `rules` page (src/manual.stet) gives the numbers, and has to change when they do.
- The kingdom is three squares on a side, and all of it stays over the vale. Its shadow needn't.
- It stores up to 8 power, and begins each spring full, where it spent the winter.
- The three-week forecast is always right. Each year has its own weather, with two droughts and
  two hailstorms.
- The basket reaches a village's houses from 7 squares away, less the height. Harvest business is
  done at any distance.
- Each village has a secret limit, from its character, its goodwill and the week's mood. It always
  accepts its own terms, and takes no more than it asked even if it's offered more.
- A payment covers as much of the grievance as the treasury can.
- "This week" is what the standing crops would lose if there had never been a kingdom, less what
  they do lose. It's what a village buys, and what it takes offense at. The weeks add up to "This
  year" until a field is dying in either harvest, and rounding can make any of them a bushel out.
- Saved bushels count against a village's loss whether they were sold, given or never bargained for.
- A village sells at most half its wheat, and the cheapest is bought first. No grain is stored.
  When bread is short, up to three bushels are bought that are too few to keep another household.
- If the treasury can't meet every claim at harvest, villages are paid in alphabetical order.
- A village that's paid in full begins the spring with at least 25 goodwill.
- The ruler's closing title goes by whether every household was fed, whether the treasury holds
  6,000 crowns, and whether all villages use the basket with a mean goodwill of at least 70.
- Blank lines are ignored. `quit` or the end of input ends the game at once, with exit code 0.
