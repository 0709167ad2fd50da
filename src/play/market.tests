// The market's page, and the harvest that it foretells.
import ../game { Game }
import ../pages { bushels_in, cells_of, crowns_in, offered_in }
import ../player { figure, say, weeks }

const too_little = "\nSome will go hungry at any price, as things stand."

fn totals(for_sale: Str, needed: Str) -> Text {
  "\nFor sale at harvest: {for_sale}. Needed beyond the granary: {needed}."
}

test "the market lists what each village has sold and asks, and the dearest harvest that feeds all" {
  var game = Game.new(1, 3)
  expect say(edit game, "market") == """
    Village    Sold you this year  Next bushel
    Nettlebed                   0  asks 16
    Quarle                      0  asks 16
    Rushby                      0  asks 16
    Thorn                       0  (out of reach)
    Yarrow                      0  asks 16

    For sale at harvest: 2,747. Needed beyond the granary: 1,000.
    Everyone eats if grain is at most 21 at harvest, as things stand.
    """
  expect cells_of(say(edit game, "buy y 25; m"), "Yarrow") == ["25", "asks 18"]
}

test "the market's figure allows for the claims that will fall due" {
  var game = Game.new(1, 3)
  expect say(edit game, "{weeks(19)}; market").ends_with(figure(16))
  page = say(edit game, "next")
  expect crowns_in(page) == "2,000; 0; 0; 0; +20,000; -6,302; -15,686; 12"
  expect bushels_in(page) == "0; 0; +682; -680; 2"
}

test "the market's figure counts this week in spring too, while old grain sells at today's prices" {
  var game = Game.new(1, 3)
  expect say(edit game, "market").ends_with(figure(21))
  expect say(edit game, "buy y 25").contains("for 420 crowns")
  expect say(edit game, "market").ends_with(figure(21))
}

test "grain bought ahead lowers what's needed at harvest, and not what's for sale" {
  var game = Game.new(1, 3)
  expect say(edit game, "market").contains(totals("2,747", "1,000"))
  expect say(edit game, "buy y 25; market").contains(totals("2,747", "975"))
}

test "the market counts the last week's weather and shade, for where the kingdom is now" {
  var stayed = Game.new(47, 3)
  expect say(edit stayed, "fly H6 1; {weeks(19)}; market")
    .ends_with(totals("1,713", "1,000") + figure(19))

  var moved = copy stayed
  expect say(edit moved, "fly L2 1; market").ends_with(totals("1,724", "1,000") + figure(20))

  worse = say(edit stayed, "next")
  expect worse.contains("at the market price of 21") and worse.contains("watch 16 households")

  better = say(edit moved, "next")
  expect better.contains("at the market price of 21") and better.contains("watch 8 households")
  expect (offered_in(worse), offered_in(better)) == (1713, 1724)
}

test "the market says when no price would feed everyone" {
  var game = Game.new(1, 3)
  expect say(edit game, "fly B3 1; {weeks(19)}; market")
    .ends_with("\nSome will go hungry even at 16, as things stand.")
}

test "the market warns when a bad year leaves too little for sale" {
  var game = Game.new(519_622, 3)
  expect say(edit game, "fly E8 1; {weeks(15)}; market")
    .ends_with(totals("1,331", "1,000") + figure(18))
  expect say(edit game, "next; market").ends_with(totals("922", "1,000") + too_little)
  expect say(edit game, "{weeks(3)}; market").ends_with(totals("331", "1,000") + too_little)
  expect offered_in(say(edit game, "next")) == 331
}

test "the market has a figure when just enough is for sale, and none when it's a bushel short" {
  var game = Game.new(519_622, 3)
  expect say(edit game, "fly E8 1; buy r 39; buy y 38; {weeks(16)}; market")
    .ends_with(totals("922", "923") + too_little)
  expect say(edit game, "buy n 1").starts_with("You buy 1 bushel from Nettlebed for 27 crowns.")
  expect say(edit game, "market").ends_with(totals("922", "922") + figure(18))
}
