// The harvest accounts, after a summer of bargains.
import ../game { Game }
import ../pages { cells_of, crowns_in, table_of_crowns }
import ../player { say, weeks }

test "the accounts list the summer's crowns, at the prices that were really paid" {
  var game = Game.new(1, 3)
  page = say(edit game, "{weeks(6)}; fly H5 1; sell y 10; pay n 14; {weeks(14)}")
  expect table_of_crowns(page) == """
    Treasury in spring                   2,000
    Shade sold                            +730
    Claims paid early                      -42
    Grain bought ahead                       0
    Rents                              +20,000
    Claims, at the market price of 23   -5,060
    Grain                              -17,609
    Crowns left                             19
    """
}

test "gifts, rejected offers and orders that can't be obeyed add nothing to the accounts" {
  var game = Game.new(1, 3)
  page = say(edit game, "{weeks(6)}; fly H5 1; sell y 99; give y; sell y; pay n 1; {weeks(14)}")
  expect crowns_in(page) == "2,000; 0; 0; 0; +20,000; -5,060; -16,920; 20"
}

test "too high an offer and a part payment are listed at what they cost, even in the last week" {
  var game = Game.new(1, 3)
  page = say(edit game, "{weeks(19)}; pay y 99; pay r; next")
  expect crowns_in(page) == "2,000; 0; -1,978; 0; +20,000; -4,324; -15,686; 12"
}

test "a year's accounts open with what the last year's left, and list only its own sales" {
  var game = Game.new(1, 3)
  _ = say(edit game, "fly E8 1; {weeks(6)}; fly H5 1; sell y; next; sell y; next; fly E8 1")
  expect crowns_in(say(edit game, weeks(12))) == "2,000; +1,248; 0; 0; +20,000; -2,442; -20,790; 16"

  _ = say(edit game, "{weeks(5)}; fly H5 1; sell y; next; fly E8 1")
  expect crowns_in(say(edit game, weeks(15))) == "16; +600; 0; 0; +18,880; -2,550; -16,925; 21"
}

test "an advance that ends up as credit is listed when it's paid, and not again when it's used" {
  var game = Game.new(1, 3)
  _ = say(edit game, "{weeks(5)}; pay y; next; fly H5 1; sell y; next; sell y; next; fly E7 1")
  first = say(edit game, weeks(12))
  expect crowns_in(first) == "2,000; +1,256; -368; 0; +20,000; -3,404; -19,478; 6"
  expect first.contains("Yarrow credits you with 23 bushels")

  second = say(edit game, weeks(21))
  [_, _, _, prepaid, ..] = cells_of(second, "Yarrow") else panic("short row")
  expect prepaid == "23"
  expect crowns_in(second) == "6; 0; 0; 0; +16,560; -5,200; -11,361; 5"
  expect second.contains("Too few hands") and game.is_over()
}

test "villages with the same price are bought from in alphabetical order" {
  var game = Game.new(1, 3)
  page = say(edit game, weeks(20))
  expect crowns_in(page) == "2,000; 0; 0; 0; +20,000; -6,302; -15,686; 12"
  expect page.lines().has("Grain      For sale  Price  Bought  Crowns  Goodwill  Uses the basket")
  expect page.lines().has("Quarle          389     23     389   8,947        60  yes")
  expect page.lines().has("Thorn           393     23     293   6,739        60  yes")
}
