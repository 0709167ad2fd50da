# Notes

## Open questions about the spec
- **What if bushels are paid for in summer, and turn out not to be lost?** Bargains are weekly, but
  the loss is only known at harvest. Here a weekly payment is an advance that the player chooses to
  make. Any excess is credited against the village's later claims, and is never returned in coin.
- **Does saved pasture count against spoiled wheat?** Here it does: a village has one harvest, its
  wheat and hay together, in bushels. One village's gain never offsets another's loss, and one
  year's gain never offsets another year's.
- **What does it mean to stop lowering grievances into the basket?** Here the village has run out
  of goodwill. It neither bargains nor sells grain, but its claim still falls due at harvest.

## Rules that must always hold
1. A village claims only the difference between its real harvest and its harvest under the same
   weather without the kingdom.
2. No lost bushel is paid for twice.
3. Shade comes from the kingdom's position, its height and the sun. Rain is blocked directly
   beneath the kingdom, and nowhere else.
4. I never spend power or crowns that I don't have, and an order that can't be obeyed costs nothing.
5. The harvest accounts add up: every crown that came or went is in them.
6. A village that has left the basket neither bargains nor sells me grain.
7. What I'm told a week will do to the fields is what it does.
