# Reviews

## 2027-01-08, at 55112cc
**No bug found.**

### Tried
- 400 reigns of up to three years (seeds -100 to 299) through the built game, by skilled, random and
  rude players who haggle, buy, unmoor and fly on. A separate model agreed on power, refusals,
  receipts, grievances, goodwill, prices and what each harvest left. It copies the game's crop
  numbers, and takes the weather from what's printed. Nothing panicked, and both tables added up.
- The unmoor ticket's cases, and unmooring with no power, with a heavy granary and between offers.
- Odd input: CR LF, a byte-order mark, bad UTF-8, signs, leading zeros, huge numbers, the extreme
  seeds, bad options, unreadable input, a full disk for output, and the game piped into itself.

### For the owner to decide
Each follows NOTES.md, but could hurt a player. The worst is first.

1. **A grievance can jump with no warning once a field is dying.** `--seed 10`: 13 `next`,
   `fly G6 1`, 2 `next`. Yarrow shows "This week" +17, "This year" +16 and no grievance, and
   `sell y` brings 187 crowns. After `next`, its grievance is 66 bushels, or 1,584 crowns. Rushby's
   goes from 42 to 90 on a "This week" of -1. The claims are the true difference between the
   harvests, and `rules` says that the weather can change it. Should the week's page warn of this?
2. **In week 20, `market` can promise bread that the next order doesn't bring.** `--seed 47`:
   `fly H6 1`, 19 `next`. `market` says "Everyone eats if grain is at most 21 at harvest, as things
   stand." After `next`, grain is 21 and 16 households leave. The figure leaves out this week's
   shade, though the week's page already shows it. Should it count that, or say that it doesn't?
3. **Any sale stops `unmoor`,** though its ticket makes no exception (NOTES.md's open question).
   That holds even where the buyer would be better off if you left. `--seed 1`: 14 `next`, `sell y`
   sells 20 bushels that are saved by soil left damp earlier, while this week's shadow costs Yarrow
   1. `u` is then refused.
4. **With no power, the game points to an `unmoor` that can't work.** `--seed 1`: `fly I7 4`,
   `buy y 1`. `fly I6` says "Type unmoor to haul it up", and `look I6` says "You're moored until you
   unmoor", but `u` is refused. Should they say "until next week"?

An advance that turns out too large is also lost if the reign ends first. The owner has already
ruled that it's credit and never coin.

### What's called proved
In a scratch copy, `stet prove` still passed all 189 claims with these three slips, each of which
breaks something that README.md called proved:
- After unmooring, a village takes any offer for its grievance, whatever its secret limit.
- Every `fly` order in week 9 is refused.
- Every village begins the reign with Thorn's fields.

README.md also called it proved that "You get no credit or blame for the weather", which a player
would take to rule out item 1.
