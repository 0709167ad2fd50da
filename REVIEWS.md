# Reviews

## 2027-01-08, at 55112cc
**No bug found.**

### Tried
- 400 reigns of up to three years (seeds -100 to 299) through the built game, by skilled, random and
  rude players who haggle, buy, unmoor and fly on. A separate model agreed on power, refusals,
  receipts, grievances, goodwill, prices and what each harvest left. It copies the game's crop
  numbers, and takes the weather from what's printed. Nothing panicked, and both tables added up.
- The unmoor ticket's cases, and unmooring with no power, with a heavy granary and between offers.
- Odd input: CR LF, a byte-order mark, bad UTF-8, signs, leading zeros, huge numbers, the extreme
  seeds, bad options, unreadable input, a full disk for output, and the game piped into itself.

### For the owner to decide
Each follows NOTES.md, but could hurt a player. The worst is first.

1. **A grievance can jump with no warning once a field is dying.** `--seed 10`: 13 `next`,
   `fly G6 1`, 2 `next`. Yarrow shows "This week" +17, "This year" +16 and no grievance, and
   `sell y` brings 187 crowns. After `next`, its grievance is 66 bushels, or 1,584 crowns. Rushby's
   goes from 42 to 90 on a "This week" of -1. The claims are the true difference between the
   harvests, and `rules` says that the weather can change it. Should the week's page warn of this?
2. **In week 20, `market` can promise bread that the next order doesn't bring.** `--seed 47`:
   `fly H6 1`, 19 `next`. `market` says "Everyone eats if grain is at most 21 at harvest, as things
   stand." After `next`, grain is 21 and 16 households leave. The figure leaves out this week's
   shade, though the week's page already shows it. Should it count that, or say that it doesn't?
3. **Any sale stops `unmoor`,** though its ticket makes no exception (NOTES.md's open question).
   That holds even where the buyer would be better off if you left. `--seed 1`: 14 `next`, `sell y`
   sells 20 bushels that are saved by soil left damp earlier, while this week's shadow costs Yarrow
   1. `u` is then refused.
4. **With no power, the game points to an `unmoor` that can't work.** `--seed 1`: `fly I7 4`,
   `buy y 1`. `fly I6` says "Type unmoor to haul it up", and `look I6` says "You're moored until you
   unmoor", but `u` is refused. Should they say "until next week"?

An advance that turns out too large is also lost if the reign ends first. The owner has already
ruled that it's credit and never coin.

### What's called proved
In a scratch copy, `stet prove` still passed all 189 claims with these three slips, each of which
breaks something that README.md called proved:
- After unmooring, a village takes any offer for its grievance, whatever its secret limit.
- Every `fly` order in week 9 is refused.
- Every village begins the reign with Thorn's fields.

README.md also called it proved that "You get no credit or blame for the weather", which a player
would take to rule out item 1.

## 2027-01-08, again, at 95c2075
**No bug found.** This review looked where the one above didn't.

### Tried
- 304 reigns through the built game, 1,839 years in all, four of them of 200 years. A separate model
  worked out the sun, and agreed with every week's soil map and survey, and with each harvest's
  claims, carried credit and crowns left. It copies the game's crop numbers, and takes the weather
  and the prices from what's printed. Nothing panicked.
- The endings: all six titles, and the fall, which came with 149 households and not with 150.
- The first three years' weather of all million seeds that the game can draw, in a scratch copy.
  Two of the harsh ones were then played in the built game.
- A live terminal: Ctrl-D in mid-line, arrow keys, backspace, an interrupt, and stopping and
  resuming. Also input that doesn't block, lines of 100 MB, 60,000 orders in one week, and nearly
  right orders, such as `fly F10`, `buy 25 y` and `give y 5`.

### For the owner to decide
None breaks a rule that must hold, but each could hurt a player or a village. The worst is first.

1. **A rich kingdom can starve because there's no grain for sale.** `--seed 519622`: `fly E8 1`,
   20 `next`. All five villages use the basket, but offer only 331 of the 1,000 bushels needed, and
   the kingdom falls with 5,040 crowns left. A ruler who steered well, sold shade and paid every
   claim fell too, with 15,748. Buying 360 bushels ahead saved that reign, but 66 households left.
   About 6 seeds in 1,000 have a year, of the three, in which the weather alone leaves under 1,000
   for sale. README.md and NOTES.md say that a village sells at most half its wheat, but `rules`
   doesn't, and `market` speaks only of the price. Should the game say how much will be for sale?
   Should the weather be this harsh, when src/weather.stet says that "no seed starves the kingdom
   by itself"?
2. **The warning before a last offer can understate what's at stake.** `--seed 1`: `fly H2 1`,
   9 `next`, `pay q 1`. The reply is "One more such offer, and Quarle will walk away", which
   elsewhere means for the week. It doesn't show that Quarle's goodwill is now 1. A second `pay q 1`
   makes Quarle leave the basket, with all of this year's grain. Should the warning say so?
3. **A village can leave the basket in the week when you make good its whole loss.** `--seed 7`:
   `fly L8 1`, 18 `next`. Thorn shows "This week" +48, a grievance of 31 and goodwill 1. After
   `next` it's 23 bushels up and owed nothing, but it has left over the old grievance. Should a
   grievance that the week makes good still cost goodwill?
4. **A village that buys shade can pay for its own compensation,** as NOTES.md allows. `--seed 14`:
   `fly B8 3`, 15 `next`, `sell r`, `next`. Rushby is owed 71 bushels, or 1,420 crowns. It pays
   1,030 crowns for 103 saved bushels, and 71 of those then cancel its grievance. Should it pay only
   for the other 32?
5. **A small gift earns no goodwill,** though `help` says that `give` does. `--seed 1`: 6 `next`,
   `fly H5 1`, `give n`. You give up 16 crowns and can't unmoor, and Nettlebed's goodwill stays at
   60. Small payments earn none either, so paying promptly can be worse than paying late. With the
   same seed, `pay r` after each of six `next` leaves Rushby at 56, and one `pay r` after all six
   leaves it at 57, for the same 480 crowns. Should small deals add up?
