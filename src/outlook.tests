import ./helpers { with_goodwill }
import ./prices { Goodwill }
import ./vale { Village }

fn figure(goodwill: Goodwill, crowns: Int, stock: Int) -> Price? {
  neighbors = Village.all.map(village => with_goodwill(village, goodwill))
  highest_price(neighbors, Summer { opening: crowns, opening_stock: stock }, 250)
}

test figure {
  60, 1999, 0              => 21
  60, 2000, 0              => 22
  60, 11_999, 0            => 31
  60, 12_000, 0            => 32
  60, 0, 400               => 33
  60, 1_000_000_000_000, 0 => 1_000_000_020
  100, 0, 0                => 25
  1, 1000, 0               => 16
  1, 999, 0                => none
  0, 1_000_000, 400        => none
}
