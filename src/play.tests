import ./pages { bushels_in, cells_of, crowns_in, offered_in, table_of, table_of_crowns, this_year }
import ./player { bare_fields, say, wait_for_harvest, weeks }
import ./vale { Village }

test "a look from elsewhere shows just what flying there does" {
  var game = Game.new(1, 2)
  for _ in 0..each(0, 6, 11, 19) { game.end_week() }
  (course, place, cost) =
    each(("H5 1", "H5 at height 1", 4), ("B2", "B2 at height 2", 5), ("4", "E7 at height 4", 4))
  looked = say(edit game, "look {course}")
  flown = say(edit game, "fly {course}")
  status = "Only looking. Flying to {place} takes {cost} power, and you have 8."
  expect looked == flown.cut_text("Over {place}.").0 + status
}

test "a kingdom that sits on the wheat all year is deserted" {
  var game = Game.new(1, 2)
  _ = say(edit game, "fly B3 1")
  expect wait_for_harvest(edit game).contains("Too few hands")
  expect game.is_over()
}

test "the survey shows that no rain fell beneath the kingdom" {
  var game = Game.new(1, 2)
  expect game.sky().weather == :rain
  expect say(edit game, "fly E2 1; next; survey").contains(" N9 [n6][n6][n6] Q9 ")
}

test "the manual can be read in any season" {
  var game = Game.new(1, 2)
  if each(false, true) { _ = wait_for_harvest(edit game) }
  expect say(edit game, "help") == manual.orders
  expect say(edit game, "rules") == manual.rules
}

// Seed 10 has two long droughts. By week 16 they'd have killed Yarrow's pasture, but for the shade.
fn shading_yarrow_until_week_16() -> Game {
  var game = Game.new(10, 1)
  _ = say(edit game, "fly H5 1; {weeks(15)}")
  expect game.sky().weather == :drought
  game
}

test "shade can still be sold to a pasture that would have died without it" {
  var game = shading_yarrow_until_week_16()
  expect say(edit game, "sell yarrow").contains("Yarrow pays you")
}

test "a village doesn't blame a distant kingdom for the drought" {
  var game = shading_yarrow_until_week_16()
  goodwill = game.neighbor(:yarrow).goodwill
  _ = say(edit game, "fly L2; next")
  expect game.neighbor(:yarrow).goodwill == goodwill
}

test "the accounts list the summer's crowns, at the prices that were really paid" {
  var game = Game.new(1, 3)
  page = say(edit game, "{weeks(6)}; fly H5 1; sell y 10; pay n 14; {weeks(14)}")
  expect table_of_crowns(page) == """
    Treasury in spring                   2,000
    Shade sold                            +730
    Claims paid early                      -42
    Grain bought ahead                       0
    Rents                              +20,000
    Claims, at the market price of 23   -5,060
    Grain                              -17,609
    Crowns left                             19
    """
}

test "gifts, rejected offers and orders that can't be obeyed add nothing to the accounts" {
  var game = Game.new(1, 3)
  page = say(edit game, "{weeks(6)}; fly H5 1; sell y 99; give y; sell y; pay n 1; {weeks(14)}")
  expect crowns_in(page) == "2,000; 0; 0; 0; +20,000; -5,060; -16,920; 20"
}

test "too high an offer and a part payment are listed at what they cost, even in the last week" {
  var game = Game.new(1, 3)
  page = say(edit game, "{weeks(19)}; pay y 99; pay r; next")
  expect crowns_in(page) == "2,000; 0; -1,978; 0; +20,000; -4,324; -15,686; 12"
}

test "a year's accounts open with what the last year's left, and list only its own sales" {
  var game = Game.new(1, 3)
  _ = say(edit game, "fly E8 1; {weeks(6)}; fly H5 1; sell y; next; sell y; next; fly E8 1")
  expect crowns_in(say(edit game, weeks(12))) == "2,000; +1,248; 0; 0; +20,000; -2,442; -20,790; 16"

  _ = say(edit game, "{weeks(5)}; fly H5 1; sell y; next; fly E8 1")
  expect crowns_in(say(edit game, weeks(15))) == "16; +600; 0; 0; +18,880; -2,550; -16,925; 21"
}

test "an advance that ends up as credit is listed when it's paid, and not again when it's used" {
  var game = Game.new(1, 3)
  _ = say(edit game, "{weeks(5)}; pay y; next; fly H5 1; sell y; next; sell y; next; fly E7 1")
  first = say(edit game, weeks(12))
  expect crowns_in(first) == "2,000; +1,256; -368; 0; +20,000; -3,404; -19,478; 6"
  expect first.contains("Yarrow credits you with 23 bushels")

  second = say(edit game, weeks(21))
  [_, _, _, prepaid, ..] = cells_of(second, "Yarrow") else panic("short row")
  expect prepaid == "23"
  expect crowns_in(second) == "6; 0; 0; 0; +16,560; -5,200; -11,361; 5"
  expect second.contains("Too few hands") and game.is_over()
}

test "villages with the same price are bought from in alphabetical order" {
  var game = Game.new(1, 3)
  page = say(edit game, weeks(20))
  expect crowns_in(page) == "2,000; 0; 0; 0; +20,000; -6,302; -15,686; 12"
  expect page.lines().has("Grain      For sale  Price  Bought  Crowns  Goodwill  Uses the basket")
  expect page.lines().has("Quarle          389     23     389   8,947        60  yes")
  expect page.lines().has("Thorn           393     23     293   6,739        60  yes")
}

test "bushels too few to keep another household stay in the granary for next year" {
  var game = Game.new(1, 3)
  expect say(edit game, "look").ends_with("Grain is 16 a bushel. Granary 0/400.")
  expect bushels_in(say(edit game, weeks(20))) == "0; 0; +682; -680; 2"
  expect say(edit game, "next").ends_with("Granary 2/400.")
}

test "grain bought ahead gets a crown dearer every ten bushels, and moors the kingdom" {
  var game = Game.new(1, 3)
  expect say(edit game, "buy y 25")
    == "You buy 25 bushels from Yarrow for 420 crowns.\nGranary 25/400, treasury 1,580."
  expect say(edit game, "fly E8 1").contains("moored")
}

test "a purchase costs the same when it's split" {
  var game = Game.new(1, 3)
  expect say(edit game, "b y 7").contains("for 112 crowns")
  expect say(edit game, "b y 18").ends_with("for 308 crowns.\nGranary 25/400, treasury 1,580.")
}

test "a purchase is refused for the first reason that applies, and then doesn't moor the kingdom" {
  var game = Game.new(1, 3)
  for line in ["buy y", "buy y 0", "buy y 2.5", "buy t 0"] {
    expect say(edit game, line) == Mistake.bad_count.message
  }

  for count in ["401", "500", "9223372036854775807", "99999999999999999999"] {
    expect say(edit game, "buy t {count}").contains("beyond the basket's reach")
    expect say(edit game, "buy y {count}")
      == "That won't fit. The granary has room for 400 bushels."
  }

  expect say(edit game, "buy y 99") == "That costs 2,025 crowns, and you have 2,000."
  expect say(edit game, "fly E8 1").contains("Over E8 at height 1.")
  expect say(edit game, "buy y 98").ends_with("for 2,000 crowns.\nGranary 98/400, treasury 0.")
  expect say(edit game, "buy y 303").ends_with("room for 302 bushels.")
  expect say(edit game, "buy y 302").starts_with("That costs")
}

test "a friend sells its old grain cheaper" {
  var game = Game.new(1, 3)
  expect say(edit game, "{weeks(6)}; fly H5 1; buy y 10").contains("for 170 crowns")
  expect say(edit game, "give y").contains("Goodwill 77")
  expect say(edit game, "buy y 10").contains("for 160 crowns")
}

test "a village that walks away or leaves the basket sells no more, but takes no grain back" {
  var game = Game.new(1, 3)
  _ = say(edit game, "fly B3 1; buy n 10; next; pay n 1; pay n 1")
  expect say(edit game, "buy n 500").contains("has heard enough offers")
  while game.neighbor(:nettlebed).uses_basket() { game.end_week() }
  expect say(edit game, "buy n 500").contains("sends the basket back empty")
  expect bushels_in(wait_for_harvest(edit game)).starts_with("0; +10; ")
}

test "each full hundred bushels aboard lowers the power that can be stored" {
  var game = Game.new(1, 3)
  page = say(edit game, "buy n 25; buy q 25; buy r 25; buy y 24; look")
  expect page.contains("Power 8/8") and page.ends_with("Granary 99/400.")
  expect say(edit game, "buy y 1").starts_with("You buy 1 bushel from Yarrow for 18 crowns.")
  expect say(edit game, "look").contains("Power 7/7")
  expect say(edit game, "next; fly I7 4") == "That takes 8 power, and you have 7."
}

fn figure(price: Int) -> Text {
  "\nEveryone eats if grain is at most {price} at harvest, as things stand."
}

test "the market lists what each village has sold and asks, and the dearest harvest that feeds all" {
  var game = Game.new(1, 3)
  expect say(edit game, "market") == """
    Village    Sold you this year  Next bushel
    Nettlebed                   0  asks 16
    Quarle                      0  asks 16
    Rushby                      0  asks 16
    Thorn                       0  (out of reach)
    Yarrow                      0  asks 16

    For sale at harvest: 2,747. Needed beyond the granary: 1,000.
    Everyone eats if grain is at most 21 at harvest, as things stand.
    """
  expect cells_of(say(edit game, "buy y 25; m"), "Yarrow") == ["25", "asks 18"]
}

test "grain bought ahead is eaten at harvest, and its odd bushels save the kingdom a year later" {
  var game = Game.new(1, 3)
  expect say(edit game, "fly E8 1; buy r 50").contains("for 900 crowns")
  expect say(edit game, "buy y 50").contains("for 900 crowns")
  _ = say(edit game, "{weeks(6)}; fly H5 1; sell y; next; sell y; next; fly E8 1; {weeks(11)}")
  autumn = say(edit game, "market")
  expect cells_of(autumn, "Nettlebed") == ["0", "asks 22"]
  expect cells_of(autumn, "Quarle") == ["0", "asks 23"]
  expect cells_of(autumn, "Rushby") == ["50", "asks 30"]
  expect cells_of(autumn, "Yarrow") == ["50", "asks 27"]
  expect autumn.ends_with(figure(21))

  first = say(edit game, "next")
  expect first.contains("""
    Treasury in spring                   2,000
    Shade sold                          +1,248
    Claims paid early                        0
    Grain bought ahead                  -1,800
    Rents                              +20,000
    Claims, at the market price of 22   -2,442
    Grain                              -18,986
    Crowns left                             20

    Granary in spring     0
    Bought ahead       +100
    Bought at harvest  +863
    Eaten              -960
    Bushels left          3

    Bread is 37 bushels short. You watch 10 households climb down the rope.
    """)
  expect say(edit game, "buy y 1") == bare_fields and say(edit game, "market") == bare_fields

  opening = say(edit game, "next")
  expect opening.contains("Power 8/8") and opening.ends_with("Granary 3/400.")
  spring = say(edit game, "market")
  expect cells_of(spring, "Rushby") == ["0", "asks 18"]
  expect spring.ends_with(figure(20))

  second = say(edit game, weeks(20))
  expect crowns_in(second) == "20; 0; 0; 0; +19,200; -4,225; -14,975; 20"
  expect bushels_in(second) == "3; 0; +599; -600; 2"
  expect game.households == 150 and second.ends_with(bare_fields)
}

test "the market's figure allows for the claims that will fall due" {
  var game = Game.new(1, 3)
  expect say(edit game, "{weeks(19)}; market").ends_with(figure(16))
  page = say(edit game, "next")
  expect crowns_in(page) == "2,000; 0; 0; 0; +20,000; -6,302; -15,686; 12"
  expect bushels_in(page) == "0; 0; +682; -680; 2"
}

test "the market says when no price would feed everyone" {
  var game = Game.new(1, 3)
  expect say(edit game, "fly B3 1; {weeks(19)}; market")
    .ends_with("\nSome will go hungry even at 16, as things stand.")
}

test "the market's figure counts the last week's weather and shade" {
  var game = Game.new(47, 3)
  expect say(edit game, "fly H6 1; {weeks(19)}; market").ends_with(figure(19))

  page = say(edit game, "next")
  expect page.contains("at the market price of 21") and page.contains("watch 16 households")
}

test "the market's figure is for the place where the kingdom is now" {
  var game = Game.new(47, 3)
  expect say(edit game, "fly H6 1; {weeks(19)}; fly L2 1; market").ends_with(figure(20))

  page = say(edit game, "next")
  expect page.contains("at the market price of 21") and page.contains("watch 8 households")
}

test "the market's figure counts this week in spring too, while old grain sells at today's prices" {
  var game = Game.new(1, 3)
  expect say(edit game, "market").ends_with(figure(21))
  expect say(edit game, "buy y 25").contains("for 420 crowns")
  expect say(edit game, "market").ends_with(figure(21))
}

fn totals(for_sale: Str, needed: Str) -> Text {
  "\nFor sale at harvest: {for_sale}. Needed beyond the granary: {needed}."
}

const too_little = "\nSome will go hungry at any price, as things stand."

test "the market warns when a bad year leaves too little for sale" {
  var game = Game.new(519_622, 3)
  expect say(edit game, "fly E8 1; {weeks(15)}; market")
    .ends_with(totals("1,331", "1,000") + figure(18))
  expect say(edit game, "next; market").ends_with(totals("922", "1,000") + too_little)
  expect say(edit game, "{weeks(3)}; market").ends_with(totals("331", "1,000") + too_little)
  expect offered_in(say(edit game, "next")) == 331
}

test "what's for sale at harvest goes by the place where the kingdom is now" {
  var game = Game.new(47, 3)
  expect say(edit game, "fly H6 1; {weeks(19)}; market").contains(totals("1,713", "1,000"))
  expect say(edit game, "fly L2 1; market").contains(totals("1,724", "1,000"))
  expect offered_in(say(edit game, "next")) == 1724
}

test "grain bought ahead lowers what's needed at harvest, and not what's for sale" {
  var game = Game.new(1, 3)
  expect say(edit game, "market").contains(totals("2,747", "1,000"))
  expect say(edit game, "buy y 25; market").contains(totals("2,747", "975"))
}

fn dying_lines(page: Str) -> List<Text> {
  page.lines().filter(line => line.contains("dying field")).map(line => "{line}")
}

fn dying(village: Village, year: Str) -> Text {
  "{village.title} has a dying field, so its year will stand at {year} after this week."
}

test "a year that's about to jump is announced under the table, for the place shown" {
  var game = Game.new(10, 3)
  expect dying_lines(say(edit game, "{weeks(13)}; fly G6 1; next")).is_empty()

  page = say(edit game, "next")
  expect dying_lines(page) == [dying(:rushby, "-90"), dying(:yarrow, "-66")]
  expect table_of(page, "Village").lines()[6..].join("\n") == dying_lines(page).join("\n")
  expect dying_lines(say(edit game, "look H5 1")) == [dying(:rushby, "-89"), dying(:yarrow, "-40")]

  after = say(edit game, "next")
  expect this_year(after) == "-23; 0; -90; -4; -66"
  expect dying_lines(after) == [dying(:rushby, "-97")]
}

test "a flight announces the jumps for the place where it ends" {
  var game = Game.new(10, 3)
  expect dying_lines(say(edit game, "{weeks(13)}; fly G6 1; {weeks(2)}; fly H5 1"))
    == [dying(:rushby, "-89"), dying(:yarrow, "-40")]
}

test "a jump in a village's favor is announced too, even if the village won't talk" {
  var game = Game.new(7, 3)
  expect dying_lines(say(edit game, "fly L8 1; {weeks(18)}")).has(dying(:thorn, "+23"))

  page = say(edit game, "pay t 1; pay t 1; look")
  expect page.contains("(walked away)") and dying_lines(page).has(dying(:thorn, "+23"))
}
