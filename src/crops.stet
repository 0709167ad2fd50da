// What a week of weather and shade does to one field. A field begins the year with its full
// promise, each week's harm comes off that, and the rest is the harvest.
import ./calendar { Week }
import ./shadow { Cover, Percent, open_sky }
import ./vale { Crop }
import ./weather { Weather }

pub const field_bushels = 100
pub const tenths_per_bushel = 10

const thirsty_below = 40  // Each point of moisture below this costs a tenth of a bushel a week.
const cooling_shade = 50  // This much shade keeps a drought from scorching a pasture.

// Harm is in tenths of a bushel. If it were a share of the standing crop, bad weather would shrink
// an old loss, and the kingdom would seem to save fields that it was nowhere near.
const full_scorch_harm = 100
const pasture_shade_harm = 20

// What full shade, or hail, does to wheat in a week.
pub table Stage | title: Str | shade_harm: u8 | hail_harm: u8 {
  green         | "green"    | 25             | 0
  in_ear        | "in ear"   | 60             | 80
  ripening      | "ripening" | 140            | 130
}

pub table wheat_stage(week: Week) -> Stage {
  1..=6  => :green
  7..=12 => :in_ear
  else   => :ripening
}

type Yield = Int where 0 <= it <= field_bushels * tenths_per_bushel
pub data Plot { crop: Crop, moisture: Percent, tenths: Yield }

pub fn Plot.sown(crop: Crop) -> Plot {
  Plot { crop, moisture: 70, tenths: field_bushels * tenths_per_bushel }
}

pub fn Plot.grown(self, week: Week, weather: Weather, cover: Cover) -> Plot {
  claim result.crop == @crop and result.tenths <= @tenths

  // A field beneath the kingdom gets none of the week's rain, and any other gets all of it.
  spec dried = @moisture - Int(weather.drying) * (200 - cover.shade) / 200
  claim if cover.is_beneath {
    result.moisture == max(dried, 0) <= @moisture
  } else {
    result.moisture == min(max(dried + weather.rainfall, 0), 100)
  }

  moisture = moisture_after(@moisture, weather, cover)
  thirst = max(thirsty_below - moisture, 0)
  harm = thirst + match @crop {
    :wheat => wheat_harm(wheat_stage(week), weather, cover)
    :pasture => pasture_harm(weather, cover)
  }

  Plot { crop: @crop, moisture, tenths: max(@tenths - harm, 0) }
}

fn moisture_after(before: Percent, weather: Weather, cover: Cover) -> Percent {
  rain = if cover.is_beneath { 0 } else { Int(weather.rainfall) }
  drying = weather.drying * (200 - cover.shade) / 200  // Full shade halves it.
  (before + rain - drying).clamp(0, 100)  // Soil is never drier than dust, and spare rain runs off.
}

fn harm_from_shade(full_harm: Int, weather: Weather, cover: Cover) -> Int {
  full_harm * cover.shade * weather.sunshine / 10_000
}

fn wheat_harm(stage: Stage, weather: Weather, cover: Cover) -> Int {
  hail = if weather == :hail and not cover.is_beneath { Int(stage.hail_harm) } else { 0 }
  harm_from_shade(stage.shade_harm, weather, cover) + hail
}

fn pasture_harm(weather: Weather, cover: Cover) -> Int {
  if weather != :drought { return harm_from_shade(pasture_shade_harm, weather, cover) }
  full_scorch_harm * max(cooling_shade - cover.shade, 0) / cooling_shade
}

// Shade alone never dries a field.
pub proof fn shade_keeps_no_rain_off(plot: Plot, week: Week, weather: Weather, cover: Cover) {
  require not cover.is_beneath

  claim plot.grown(week, weather, cover).moisture >= plot.grown(week, weather, open_sky).moisture
}

// On dry soil, shade also saves some moisture, so this is about wheat that isn't thirsty.
pub proof fn shade_spoils_ripening_wheat(plot: Plot, week: Week, cover: Cover) {
  require plot.crop == :wheat and plot.tenths > 0 and plot.moisture >= 52
  require week >= 13 and cover.shade > 0

  claim plot.grown(week, :fair, cover).tenths < plot.grown(week, :fair, open_sky).tenths
}

pub proof fn shade_saves_pasture_in_drought(plot: Plot, week: Week, cover: Cover) {
  require plot.crop == :pasture and cover.shade > 0

  spec shaded = plot.grown(week, :drought, cover).tenths
  spec scorched = plot.grown(week, :drought, open_sky).tenths
  claim shaded > scorched or shaded == scorched == 0
}
