# The Kingdom's Shadow Tax

Steer a floating kingdom over the farms that feed it, paying for every field your shadow darkens.

Each week you spend power to move and change height, and then haggle with five villages by basket.
Your shadow lengthens just as the wheat ripens, and no rain falls beneath you. But villages will pay
for shade on their pasture in a drought, and for shelter from hail. At harvest they make their
claims, and those that still speak to you sell you bread. Keep your people fed for three years.

## Playing

    stet build
    tmp/main
    tmp/main --seed 1 --years 1

It reads and prints whole lines. `help` lists the orders, and `rules` gives the numbers. There's no
saved game, but the same seed and orders replay the same reign. This waits for a drought, flies to
Yarrow's pasture, sells the shade at 10 crowns a bushel and settles with Nettlebed at 14:

    printf '%s\n' n n n n n n 'fly H5 1' 'sell yarrow 10' 'pay nettlebed 14' | tmp/main --seed 1

## What's proved
- A village's claim is its harvest without the kingdom less its real one, or nothing if it gained.
  Both grow from the same sowing under the same weather, and a farm that you never cover loses
  nothing by you.
- No payment takes the bushels that a village has ever been paid for past those that it has lost so
  far. Bargains and the harvest mark what they pay for as paid, and neither a new week nor a new
  year forgets it.
- Exactly the nine squares under the kingdom count as beneath it, and no shade falls to its south.
- A flight takes its cost in power, and is refused if you lack it. An order that can't be obeyed
  changes nothing.
- The closing treasury is the opening one, plus rents, less claims and grain.
- A village that has left the basket strikes no bargain and sells no grain.
- A village's week changes its harvest by just what was foretold for that sky. When it buys shade,
  it pays for just those bushels.

## What's only tested or checked
The sun's path, the shadow's shape, what shade, rain and hail do to a field, prices, goodwill and
all printed text are tested. So is the way the weeks and years are joined up: an auditor keeps its
own books from the output of whole reigns. Simple rulers test the balance, so that idling loses and
trading wins. That the treasury never goes below zero is checked as the game runs.

## Where things are
In src/, `sun`, `shadow`, `weather`, `crops` and `farm` are nature. `ledger`, `market`, `neighbor`,
`bargain` and `harvest` are money. `game` holds a reign, `play` answers a line, and only `main`
reads or prints.
