// The rules page spells its numbers out, so these fail if one changes and the page doesn't.
import ./calendar { last_week }
import ./crops { Plot, Stage, field_bushels, wheat_stage }
import ./flight { bushels_per_power, climb_cost, power_limit, unmoor_cost, weekly_power }
import ./game { fewest_households, first_households }
import ./granary
import ./harvest { bushels_per_household, rent_per_household }
import ./prices
import ./shadow { Cover, open_sky }

fn says(phrase: Str) -> Bool { rules.words().list().join(" ").contains(phrase) }

fn in_bushels(tenths: Int) -> F64 { F64(tenths) / 10.0 }

fn first_week(stage: Stage) -> Int {
  for week in 1..=last_week {
    if wheat_stage(week) == stage { return week }
  }

  panic("wheat goes through every stage")
}

test "the rules give the game's numbers for power and the harvest" {
  expect says("climbing takes {climb_cost}.")
  expect says("Hauling up the basket takes {unmoor_cost} power")
  expect orders.contains("unmoor      Haul up the basket for {unmoor_cost} power")
  expect says("{weekly_power(1)} a week at height 1, down to {weekly_power(4)} a week at height 4.")
  expect says("store {power_limit(0)}, less 1 for each full {bushels_per_power} bushels")
  expect says("After week {last_week}, each household pays {rent_per_household} crowns.")
  expect says("needs {bushels_per_household} bushels")
  expect says("with {first_households} households, and with fewer than {fewest_households} the")
}

test "the rules give the game's numbers for crops" {
  (green, in_ear, ripening) = (Stage.green, Stage.in_ear, Stage.ripening)
  expect says("spoils {in_bushels(green.shade_harm)} of a field's {field_bushels} bushels")
  expect says("green, {in_bushels(in_ear.shade_harm)} from week {first_week(in_ear)},")
  expect says("and {in_bushels(ripening.shade_harm)} from week {first_week(ripening)},")
  expect says("saves {in_bushels(in_ear.hail_harm)} bushels of wheat in ear")
  expect says("or {in_bushels(ripening.hail_harm)} of ripening wheat")

  pasture = Plot.sown(:pasture)
  scorched = pasture.grown(1, :drought, open_sky)
  shaded = pasture.grown(1, :fair, Cover { shade: 100, is_beneath: false })
  expect says("scorches {in_bushels(pasture.tenths - scorched.tenths)} bushels")
  expect says("In a fair week, full shade spoils {in_bushels(pasture.tenths - shaded.tenths)}. ")
}

test "the rules give the game's numbers for the granary" {
  expect says("It holds {granary.capacity} bushels.")
  expect says("Grain starts the year at {prices.grain_price(0)} and usually ends near 23,")
  expect says("plus 1 for every full {granary.bushels_per_markup} that it has sold you this year.")
}

test "the rules say that grain can run out" {
  expect says("A village sells at most half its wheat, and a bad year can leave too little")
}
