import ./helpers { over, with_goodwill }
import ./neighbor { Sky }
import ./pages { unwrapped }

test "the warning after a first rejection says just what a second does, at any goodwill" {
  goodwill = each(4..=100)
  var neighbor = with_goodwill(:nettlebed, goodwill)
  neighbor.pass_week(Sky { week: 1, weather: :rain, kingdom: over("L8", 1) })
  expect (neighbor.goodwill, neighbor.rejections_this_week) == (goodwill, 0)

  neighbor.reject_offer()
  outcome = Outcome.rejected(each(false, true))
  reply = each(payment(neighbor, outcome, 0), sale(neighbor, outcome, 0))
  expect reply.lines().all(line => line.size <= 80)

  neighbor.reject_offer()
  stakes = if neighbor.uses_basket() {
    "walk away"
  } else {
    "leave the basket, and sell you none of this year's grain"
  }

  expect unwrapped(reply).ends_with("One more such offer, and Nettlebed will {stakes}.")
}
