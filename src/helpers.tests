import ./shadow { Height, Position }
import ./vale { Square }

pub fn square_at(label: Str) -> Square { Square.from_label(label) else panic("no such square") }

pub fn over(label: Str, height: Height) -> Position {
  Position { center: square_at(label), height }
}
