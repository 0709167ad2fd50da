import ./market { Goodwill }
import ./neighbor { Neighbor }
import ./shadow { Height, Position }
import ./vale { Square, Village }

pub fn square_at(label: Str) -> Square { Square.from_label(label) else panic("no such square") }

pub fn over(label: Str, height: Height) -> Position {
  Position { center: square_at(label), height }
}

pub fn with_goodwill(village: Village, goodwill: Goodwill) -> Neighbor {
  var neighbor = Neighbor.new(village)
  for _ in 0..100 {
    if neighbor.goodwill == goodwill { return neighbor }
    if neighbor.goodwill >= goodwill + 3 { neighbor.refuse() } else { neighbor.buy_shade(25, 0) }
  }

  panic("refusals and sales can reach any goodwill")
}
