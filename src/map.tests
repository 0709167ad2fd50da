import ./crops { Plot }
import ./helpers { over, square_at }
import ./shadow { Cover }

test "the map tells the ground beneath the kingdom from its shadow" {
  lines = of_shade(over("E8", 2), Sun.in_week(19)).lines().map(line => line.cut('|').0.trim_end())
  expect lines.join("\n") == """
       A   B   C   D   E   F   G   H   I   J   K   L   M
    1  N   N   N   n   n   n   Q   Q   Q   Q   q   q   q
    2  N   N   @   n   n   n   Q   Q   Q   @   q   q   q
    3  N   N   N   N   n   n   ^   Q   Q   Q   Q   q   q
    4  r.  r.  r.  N.  N.  Y.  y.  y.  y.  T.  T   T   T
    5  r.  r.  r.  R:  Y:  Y:  y.  y.  y.  T.  T   T   T
    6  r.  @.  r.  R:  ~:  ~:  Y.  y.  y.  t.  t   @   T
    7  R.  R.  R. [~.][~.][~.] Y.  @.  Y.  t.  t   t   T
    8  R   R   R  [^ ][~ ][~ ] Y   Y   Y   t   t   t   T
    9  R   R   R  [^ ][^ ][~ ] Y   Y   ^   ^   ^   ^   ^
    """
}

test "shade is thin below a half, and deep from two thirds" {
  expect [0, 1, 49, 50, 66, 67].map(shade => shade_mark(shade)) == [' ', '.', '.', ':', ':', '#']
}

test "the soil is drawn as thirsty just when its crop suffers" {
  (moisture, mark) = each((0, "N0"), (39, "N3"), (40, "N4"), (100, "N9"))
  wheat = Plot.sown(:wheat)
  field = Field {
    square: square_at("A1"),
    real: Plot { ..wheat, moisture },
    without_kingdom: wheat,
  }

  expect of_soil(over("E8", 2), [field]).lines()[1].starts_with("1  {mark} ")
}

test "a pasture that a drought still scorches isn't drawn as in half shade" {
  kingdom = over("H5", 1)
  cover = kingdom.cover(square_at("I6"), Sun.in_week(7))
  expect Plot.sown(:pasture).grown(7, :drought, cover).tenths < 1000
  expect of_shade(kingdom, Sun.in_week(7)).contains("[Y.][y:][y.]")
}

test "shade is drawn as half or deep just when it saves a whole pasture from a drought" {
  shade = each(0..=100)
  pasture = Plot.sown(:pasture)
  is_saved = pasture.grown(7, :drought, Cover { shade, is_beneath: false }).tenths == pasture.tenths
  expect (shade_mark(shade) is ':' | '#') == is_saved
}
