// Buying grain ahead, carrying it and eating it.
import ../command { Mistake }
import ../game { Game }
import ../pages { bushels_in, cells_of, crowns_in }
import ../player { bare_fields, figure, say, wait_for_harvest, weeks }

test "grain bought ahead gets a crown dearer every ten bushels, and moors the kingdom" {
  var game = Game.new(1, 3)
  expect say(edit game, "buy y 25")
    == "You buy 25 bushels from Yarrow for 420 crowns.\nGranary 25/400, treasury 1,580."
  expect say(edit game, "fly E8 1").contains("moored")
}

test "a purchase costs the same when it's split" {
  var game = Game.new(1, 3)
  expect say(edit game, "b y 7").contains("for 112 crowns")
  expect say(edit game, "b y 18").ends_with("for 308 crowns.\nGranary 25/400, treasury 1,580.")
}

test "a friend sells its old grain cheaper" {
  var game = Game.new(1, 3)
  expect say(edit game, "{weeks(6)}; fly H5 1; buy y 10").contains("for 170 crowns")
  expect say(edit game, "give y").contains("Goodwill 77")
  expect say(edit game, "buy y 10").contains("for 160 crowns")
}

test "a purchase is refused for the first reason that applies, and then doesn't moor the kingdom" {
  var game = Game.new(1, 3)
  for line in ["buy y", "buy y 0", "buy y 2.5", "buy t 0"] {
    expect say(edit game, line) == Mistake.bad_count.message
  }

  for count in ["401", "500", "9223372036854775807", "99999999999999999999"] {
    expect say(edit game, "buy t {count}").contains("beyond the basket's reach")
    expect say(edit game, "buy y {count}")
      == "That won't fit. The granary has room for 400 bushels."
  }

  expect say(edit game, "buy y 99") == "That costs 2,025 crowns, and you have 2,000."
  expect say(edit game, "fly E8 1").contains("Over E8 at height 1.")
  expect say(edit game, "buy y 98").ends_with("for 2,000 crowns.\nGranary 98/400, treasury 0.")
  expect say(edit game, "buy y 303").ends_with("room for 302 bushels.")
  expect say(edit game, "buy y 302").starts_with("That costs")
}

test "a village that walks away or leaves the basket sells no more, but takes no grain back" {
  var game = Game.new(1, 3)
  _ = say(edit game, "fly B3 1; buy n 10; next; pay n 1; pay n 1")
  expect say(edit game, "buy n 500").contains("has heard enough offers")
  while game.neighbor(:nettlebed).uses_basket() { game.end_week() }
  expect say(edit game, "buy n 500").contains("sends the basket back empty")
  expect bushels_in(wait_for_harvest(edit game)).starts_with("0; +10; ")
}

test "each full hundred bushels aboard lowers the power that can be stored" {
  var game = Game.new(1, 3)
  page = say(edit game, "buy n 25; buy q 25; buy r 25; buy y 24; look")
  expect page.contains("Power 8/8") and page.ends_with("Granary 99/400.")
  expect say(edit game, "buy y 1").starts_with("You buy 1 bushel from Yarrow for 18 crowns.")
  expect say(edit game, "look").contains("Power 7/7")
  expect say(edit game, "next; fly I7 4") == "That takes 8 power, and you have 7."
}

test "bushels too few to keep another household stay in the granary for next year" {
  var game = Game.new(1, 3)
  expect say(edit game, "look").ends_with("Grain is 16 a bushel. Granary 0/400.")
  expect bushels_in(say(edit game, weeks(20))) == "0; 0; +682; -680; 2"
  expect say(edit game, "next").ends_with("Granary 2/400.")
}

test "grain bought ahead is eaten at harvest, and its odd bushels save the kingdom a year later" {
  var game = Game.new(1, 3)
  expect say(edit game, "fly E8 1; buy r 50").contains("for 900 crowns")
  expect say(edit game, "buy y 50").contains("for 900 crowns")
  _ = say(edit game, "{weeks(6)}; fly H5 1; sell y; next; sell y; next; fly E8 1; {weeks(11)}")
  autumn = say(edit game, "market")
  expect cells_of(autumn, "Nettlebed") == ["0", "asks 22"]
  expect cells_of(autumn, "Quarle") == ["0", "asks 23"]
  expect cells_of(autumn, "Rushby") == ["50", "asks 30"]
  expect cells_of(autumn, "Yarrow") == ["50", "asks 27"]
  expect autumn.ends_with(figure(21))

  first = say(edit game, "next")
  expect first.contains("""
    Treasury in spring                   2,000
    Shade sold                          +1,248
    Claims paid early                        0
    Grain bought ahead                  -1,800
    Rents                              +20,000
    Claims, at the market price of 22   -2,442
    Grain                              -18,986
    Crowns left                             20

    Granary in spring     0
    Bought ahead       +100
    Bought at harvest  +863
    Eaten              -960
    Bushels left          3

    Bread is 37 bushels short. You watch 10 households climb down the rope.
    """)
  expect say(edit game, "buy y 1") == bare_fields and say(edit game, "market") == bare_fields

  opening = say(edit game, "next")
  expect opening.contains("Power 8/8") and opening.ends_with("Granary 3/400.")
  spring = say(edit game, "market")
  expect cells_of(spring, "Rushby") == ["0", "asks 18"]
  expect spring.ends_with(figure(20))

  second = say(edit game, weeks(20))
  expect crowns_in(second) == "20; 0; 0; 0; +19,200; -4,225; -14,975; 20"
  expect bushels_in(second) == "3; 0; +599; -600; 2"
  expect game.households == 150 and second.ends_with(bare_fields)
}
