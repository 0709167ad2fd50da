// Each year's weather, which is fixed by the seed before the player does anything.
import random
import ./calendar { last_week }

// `rainfall` and `drying` are the moisture that open ground gains and loses in a week. `sunshine`
// is the percentage of daylight that comes straight from the sun, which is all that a shadow can
// take.
pub table Weather | rainfall: u8 | drying: u8 | sunshine: u8 {
  fair            | 0            | 12         | 100
  rain            | 40           | 4          | 40
  drought         | 0            | 22         | 100
  hail            | 25           | 4          | 40
}

// Every year has an early and a late drought and two hailstorms, so there's always work to be had.
// The rain between them is spread evenly, but a bad year can still leave too little grain for sale.
pub fn for_year(seed: Int, year: Int) -> List<Weather> {
  var rng = random.stream(seed, year)
  var weeks = List<Weather>()
  while weeks.size < last_week {
    var month = [Weather.rain, :rain, :fair, :fair]
    rng.shuffle(edit month)
    weeks.extend(month)
  }

  for (earliest, latest) in [(2, 6), (11, 15)] {
    start = rng.between(earliest, latest)
    for at in start..start + rng.between(2, 4) { weeks[at] = :drought }
  }

  var calm = List<Int>()
  for at in 6..last_week {
    if weeks[at] != :drought { calm.push(at) }
  }

  for at in rng.sample(calm, 2) { weeks[at] = :hail }
  weeks
}

test "every year has droughts and hail" (seed: Int, year: u8) {
  weeks = for_year(seed, year)
  expect weeks.size == 20
  expect 4 <= weeks.count(weather => weather == :drought) <= 8
  expect weeks.count(weather => weather == :hail) == 2
}

test "every year has an early and a late drought, of two to four weeks" {
  var starts = Set<Int>(), lengths = Set<Int>()
  for seed in 0..200 {
    var week = 1, droughts = 0
    weeks = for_year(seed, 1)
    for spell in weeks.chunks_by(weather => weather) {
      if spell[0] == :drought {
        droughts += 1
        starts.add(week)
        lengths.add(spell.size)
      }

      // Hail would do nothing to green wheat.
      if spell[0] == :hail { expect week >= 7 }
      week += spell.size
    }

    expect droughts == 2
  }

  expect starts == Set.of([3, 4, 5, 6, 7, 12, 13, 14, 15, 16])
  expect lengths == Set.of([2, 3, 4])
}

expect for_year(1, 1) != for_year(1, 2)
expect for_year(1, 1) != for_year(2, 1)
