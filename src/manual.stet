// What the game tells a new player.

pub const welcome = """
  Your kingdom floats, and grows nothing. Its bread comes from five villages
  below, and they count every bushel that your shadow costs them. Rents alone
  won't pay for both. But a shadow is worth money over pasture in a drought,
  and so is a roof over wheat in a hailstorm.

  Each week, fly first, then bargain, and then let the week pass.
  """

pub const orders = """
  look F4 3   See the week from over F4 at height 3, without going there.
  fly F4 3    Go there. In both, you may leave out the square or the height.
  pay T 14    Offer Thorn 14 crowns for each bushel of its grievance.
  sell T 11   Ask Thorn 11 crowns for each bushel that you save it this week.
              In both, leave out the price to take the village's own terms.
  give T      Let Thorn have this week's shade for nothing, and earn goodwill.
  buy Y 25    Buy 25 bushels of Yarrow's old grain for the granary.
  unmoor      Haul up the basket for 1 power, so that you can fly on.
  market      See what old grain costs, and how dear a harvest you can afford.
  next        Let the week pass. For these nine, the first letter will do.
  survey      See the soil, and each harvest with and without you.
  rules, help, quit
  """

pub const rules = """
  POWER     Crossing a square or sinking a level takes 1, and climbing takes 2.
            You regain 4 a week at height 1, down to 1 a week at height 4.
            You can store 8, less 1 for each full 100 bushels in the granary,
            and any more is lost at once.
  SHADE     It falls to your north, and sweeps from west to east each day. The
            higher you are and the later the year, the further and thinner it
            falls. Nobody claims for shade that falls outside the vale.
  WHEAT     A week's full shade spoils 2.5 of a field's 100 bushels while it's
            green, 6 from week 7, when it's in ear, and 14 from week 13, when
            it's ripening. Under rain or hail, shade does less than half that.
  PASTURE   A week of drought scorches 10 bushels, and half shade saves them
            all. In a fair week, full shade spoils 2.
  RAIN      None falls on the nine squares beneath you, and thirsty fields go
            on suffering after you leave. No hail falls there either, which
            saves 8 bushels of wheat in ear, or 13 of ripening wheat.
  CLAIMS    A village claims what it would have reaped without you, less what
            it does reap, wheat and hay together. "This week" is the bushels
            that you save (+) or spoil (-). "This year" is how far the harvest
            is up or down because of you, which the weather can also change once
            a field is dying. If that will leave it 5 or more from the sum of
            the two columns, a line under the table says where it will stand. A
            grievance is the loss that you haven't paid for.
  BARGAINS  Grain gets dearer all year, so it's cheaper to pay early, unless you
            can make the loss good instead. Friends give more ground. Two
            rejected offers end a village's talks for the week. After the first,
            you're warned if another would use up the last of its goodwill.
  MOORING   Any offer or purchase moors you until next week, or until you type
            unmoor. Hauling up the basket takes 1 power and no time, and you can
            then fly on at the usual cost. Villages don't mind, and don't forget
            the offers that they've rejected. But once you've sold or given
            shade, you can't unmoor: it stays where it is until the week ends.
  GOODWILL  Spoiled crops, unpaid grievances and rejected offers lower it. Deals
            and gifts raise it. Each week counts the smaller of the grievance
            before it and after it, so a loss that you make good costs nothing
            more. At 0, a village leaves the basket: it won't bargain or sell
            you grain until spring, but its claim still stands.
  GRANARY   It holds 400 bushels. Grain starts the year at 16 and usually ends
            near 23, so it can pay to buy ahead. A bushel costs what its village
            would charge at harvest, at today's market price and goodwill, plus
            1 for every full 10 that it has sold you this year. There's no
            haggling, it's all or nothing, and a purchase moors you. Grain
            aboard stays yours, and is never taken for claims.
  MARKET    It gives each village's next price for old grain today. The rest is
            for a harvest held when this week ends, with the kingdom where it is
            now: the bushels for sale, those that you need beyond the granary,
            and the highest market price at which everyone would eat. That
            counts this week's weather, shade and lost goodwill, and the rents
            and the claims, but not any later week.
  HARVEST   After week 20, each household pays 80 crowns. Unpaid claims are paid
            at the market price, and then each household needs 4 bushels. The
            granary counts first, and you buy the rest, which friends sell
            cheaper. A village sells at most half its wheat, and a bad year can
            leave too little, however rich you are. The unfed leave for good,
            and bushels too few to keep another household stay in the granary.
            You begin with 250 households, and with fewer than 150 the kingdom
            falls.
  """
