import ./nature_model

const shaded = Cover { shade: 100, is_beneath: false }
const roofed = Cover { shade: 0, is_beneath: true }

fn Plot.bushels(self) -> Int { @tenths / tenths_per_bushel }

test "shade spoils ripening wheat far more than green" {
  wheat = Plot.sown(:wheat)
  expect wheat.grown(2, :fair, shaded).bushels() == 97
  expect wheat.grown(18, :fair, shaded).bushels() == 86
  expect wheat.grown(18, :fair, open_sky).bushels() == 100
}

test "shade saves pasture in a drought, and only then" {
  pasture = Plot.sown(:pasture)
  expect pasture.grown(9, :drought, open_sky).bushels() == 90
  expect pasture.grown(9, :drought, shaded).bushels() == 100
  expect pasture.grown(9, :fair, shaded).bushels() == 98
}

test "a dry field beneath the kingdom stays thirsty in the rain" {
  dry = Plot { ..Plot.sown(:wheat), moisture: 14 }
  expect dry.grown(9, :rain, open_sky) == Plot { ..dry, moisture: 50 }
  expect dry.grown(9, :rain, roofed) == Plot { ..dry, moisture: 10, tenths: 970 }
}

test "rain falls on a shaded field that isn't beneath the kingdom" {
  expect Plot { ..Plot.sown(:wheat), moisture: 14 }.grown(9, :rain, shaded).moisture == 52
}

test "the kingdom shelters wheat from hail" {
  expect Plot.sown(:wheat).grown(18, :hail, open_sky).bushels() == 87
  expect Plot.sown(:wheat).grown(18, :hail, roofed).bushels() == 100
}

test "no week adds to a crop, or waters it beneath the kingdom" (
  plot: Plot,
  week: Week,
  weather: Weather,
  cover: Cover,
) {
  after = plot.grown(week, weather, cover)
  expect after.tenths <= plot.tenths
  if cover.is_beneath { expect after.moisture <= plot.moisture }
}

test "a field's week agrees with the model, under every sky" {
  crop = each(Crop.all)
  expect Plot.sown(crop) == nature_model.sown(crop)

  plot = Plot { crop, moisture: each(0, 25, 50, 100), tenths: each(30, 1000) }
  weather = each(Weather.all)
  is_beneath = each(false, true)
  for week in 1..=20 {
    for shade in 0..=100 {
      cover = Cover { shade, is_beneath }
      expect plot.grown(week, weather, cover) == nature_model.grown(plot, week, weather, cover)
    }
  }
}
