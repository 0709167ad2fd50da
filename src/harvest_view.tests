import ./harvest { Summer }
import ./helpers { over, over_green_wheat, shaded_nettlebed, with_goodwill }
import ./neighbor { Sky }
import ./prices { Goodwill }
import ./vale { Village }

fn title(goodwills: [Goodwill], crowns_left: Int, households: Int) -> Text {
  neighbors = Village.all.map(village => with_goodwill(village, goodwills[Int(village)]))
  closing_title(neighbors, crowns_left, households).cut('.').0
}

test title {
  [70, 70, 70, 70, 70], 6000, 250    => "the Welcome Cloud"
  [70, 70, 70, 70, 70], 5999, 250    => "the Open-Handed"
  [70, 70, 70, 70, 69], 6000, 250    => "the Long Shadow"
  [70, 70, 70, 70, 69], 5999, 250    => "the Passing Weather"
  [70, 70, 70, 70, 70], 6000, 249    => "the Well-Meaning"
  [70, 70, 70, 70, 70], 0, 249       => "the Well-Meaning"
  [70, 70, 70, 70, 69], 6000, 249    => "the Lean"
  [70, 70, 70, 70, 69], 0, 150       => "the Lean"
  [100, 100, 1, 100, 100], 6000, 250 => "the Welcome Cloud"
  [100, 100, 0, 100, 100], 6000, 250 => "the Long Shadow"
}

test "the accounts say what's still owed" {
  owed = each(1, 2)
  neighbor = shaded_nettlebed(sky: over_green_wheat)
  summer = Summer { opening: (neighbor.farm.loss() - owed) * 20 }
  accounts = harvest.reckon([neighbor], 20, summer, 0)
  remark = "You still owe Nettlebed for {owed.with_noun("bushel", "bushels")}."
  expect page(accounts, 1).lines().has(remark)
}

test "the accounts say what was paid for and then made good" {
  var neighbor = shaded_nettlebed(sky: over_green_wheat)
  expect neighbor.compensate(20, budget: 20).bushels == 1
  neighbor.pass_week(Sky { week: 2, weather: :drought, kingdom: over("E2", 1) })
  accounts = harvest.reckon([neighbor], 20, Summer { opening: 20, paid_early: 20 }, 0)
  expect page(accounts, 1).lines().has("Nettlebed credits you with 1 bushel against later claims.")
}

test "the accounts carry nothing forward for a village that's paid in full" {
  neighbor = shaded_nettlebed(sky: over_green_wheat)
  accounts = harvest.reckon([neighbor], 20, Summer { opening: 5000 }, 0)
  expect carried_forward(accounts.neighbors[0]) == ""
}

test "only what's bought at harvest comes up, but a shortage counts the granary too" {
  summer = Summer { opening: 0, opening_stock: 3, bought_ahead: 10 }
  (price, ending) = each(
    (20, "Up come 27 bushels, and every household has its bread."),
    (40, "Bread is 7 bushels short. You watch 2 households climb down the rope."),
  )
  expect page(harvest.reckon([Neighbor.new(:yarrow)], price, summer, 10), 1).ends_with(ending)
}
