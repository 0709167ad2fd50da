import ./helpers { over }

test "the granary can be filled to its last bushel, and no further" {
  var seller = Neighbor.new(:yarrow), treasury: Crowns = 50_000, stock: Stock = 0
  kingdom = over("E7", 2)
  expect buy(edit seller, edit treasury, edit stock, kingdom, 16, 400) == 14_200
  expect buy(edit seller, edit treasury, edit stock, kingdom, 16, 1) fails :short_of_room(0)
  expect (seller.sold_ahead, treasury, stock) == (400, 35_800, 400)
}
