// Places, skies and villages that several modules' tests share.
import ./neighbor { Neighbor, Sky }
import ./prices { Goodwill }
import ./shadow { Height, Position }
import ./vale { Square, Village }

pub fn square_at(label: Str) -> Square { Square.from_label(label) else panic("no such square") }

pub fn over(label: Str, height: Height) -> Position {
  Position { center: square_at(label), height }
}

// Fair weeks, with the kingdom low over Nettlebed's wheat.
pub const over_green_wheat = Sky { week: 1, weather: :fair, kingdom: over("B3", 1) }
pub const over_ripe_wheat = Sky { ..over_green_wheat, week: 14 }

pub fn shaded_nettlebed(weeks: Int = 1, sky: Sky = over_ripe_wheat) -> Neighbor {
  var neighbor = Neighbor.new(:nettlebed)
  for _ in 0..weeks { neighbor.pass_week(sky) }
  neighbor
}

pub fn with_goodwill(village: Village, goodwill: Goodwill) -> Neighbor {
  var neighbor = Neighbor.new(village)
  for _ in 0..100 {
    if neighbor.goodwill == goodwill { return neighbor }
    if neighbor.goodwill >= goodwill + 3 {
      neighbor.reject_offer()
    } else {
      neighbor.buy_shade(25, 0)
    }
  }

  panic("rejections and sales can reach any goodwill")
}
