// A village's fields, grown twice over: as they are, and as they'd be with no kingdom in the sky.
import ./calendar { Week }
import ./crops { Plot, field_bushels, tenths_per_bushel }
import ./shadow { Position, open_sky }
import ./sun { Sun }
import ./vale { Square, Village, all_squares }
import ./weather { Weather }

pub data Field { square: Square, real: Plot, without_kingdom: Plot }

// The tenths of a bushel that the standing crop would lose this week, if there had never been a
// kingdom. A field can't lose more than it really has, whatever is left in the other harvest.
fn Field.at_risk(self, week: Week, weather: Weather) -> Int {
  spec if_left_alone = @real.tenths - @real.grown(week, weather, open_sky).tenths
  spec damper_by = @real.moisture - @without_kingdom.moisture
  claim min(damper_by, 0) <= result - if_left_alone <= max(damper_by, 0)

  unsheltered = Plot { ..@real, moisture: @without_kingdom.moisture }
  @real.tenths - unsheltered.grown(week, weather, open_sky).tenths
}

pub type Farm { pub readonly fields: List<Field> }
  claim every field in @fields { field.real.crop == field.without_kingdom.crop }

pub fn Farm.sown(village: Village) -> Farm {
  // Both harvests start from the same sowing.
  claim every field in result.fields { field.real == field.without_kingdom }

  // They're sown only on the village's own land, with the crop that the map shows.
  claim every field in result.fields { field.square.ground() == :field(village, field.real.crop) }

  var fields = List<Field>()
  for square in all_squares() {
    if square.ground() is :field(owner, crop) and owner == village {
      fields.push(Field { square, real: Plot.sown(crop), without_kingdom: Plot.sown(crop) })
    }
  }

  Farm { fields }
}

pub fn Farm.grown(self, week: Week, weather: Weather, kingdom: Position) -> Farm {
  // Both harvests get the same week and weather, and differ only in what the kingdom covers.
  claim result.fields.size == @fields.size
  claim every at, field in @fields {
    result.fields[at] == Field {
      square: field.square,
      real: field.real.grown(week, weather, kingdom.cover(field.square, Sun.in_week(week))),
      without_kingdom: field.without_kingdom.grown(week, weather, open_sky),
    }
  }

  sun = Sun.in_week(week)
  fields = @fields.map(field => Field {
    square: field.square,
    real: field.real.grown(week, weather, kingdom.cover(field.square, sun)),
    without_kingdom: field.without_kingdom.grown(week, weather, open_sky),
  })

  Farm { fields }
}

// A harvest is wheat and hay together, in whole bushels.
pub fn Farm.harvest(self) -> Int { @fields.sum(field => field.real.tenths) / tenths_per_bushel }

pub fn Farm.harvest_without_kingdom(self) -> Int {
  @fields.sum(field => field.without_kingdom.tenths) / tenths_per_bushel
}

pub fn Farm.wheat(self) -> Int {
  spec standing = @fields.map(field => field.real).filter(plot => plot.crop == :wheat)
  claim result == standing.sum(plot => plot.tenths) / 10

  @fields.sum(field => if field.real.crop == :wheat { field.real.tenths } else { 0 })
    / tenths_per_bushel
}

// The wheat that has been lost to any cause, including the weather.
pub fn Farm.wheat_shortage(self) -> Int {
  claim result >= 0

  @fields.count(field => field.real.crop == :wheat) * field_bushels - @wheat()
}

// The bushels that the kingdom has saved so far, less those that it has spoiled.
pub fn Farm.gain(self) -> Int { @harvest() - @harvest_without_kingdom() }

// The bushels that this week would take from the standing crops, if there had never been a kingdom.
// They're rounded as the harvest without it is, so that the weeks' gains add up to the year's.
pub fn Farm.at_risk(self, week: Week, weather: Weather) -> Int {
  spec if_left_alone =
    @harvest() - @fields.sum(field => field.real.grown(week, weather, open_sky).tenths) / 10
  claim result <= if_left_alone + @worth_of_damp() + 1
  claim result >= if_left_alone - @cost_of_dryness() - 1
  claim @has_dying_field()
    or result
      == @harvest_without_kingdom()
        - @fields.sum(field => field.without_kingdom.grown(week, weather, open_sky).tenths) / 10

  proof risks_add_up(@fields, week, weather)
  left = @fields.sum(field => field.without_kingdom.tenths - field.at_risk(week, weather))
  @harvest_without_kingdom() - left.floor_div(tenths_per_bushel)
}

// Whether a field is down to what one week's weather can take, in either harvest. Once it dies in
// one of them, the weather alone changes the difference between the two.
pub spec fn Farm.has_dying_field(self) -> Bool {
  any field in @fields {
    field.real.tenths < 170 or field.without_kingdom.tenths < 170
  }
}

// What the village would claim if it harvested today.
pub fn Farm.loss(self) -> Int {
  spec real = @fields.sum(field => field.real.tenths) / 10
  spec without_kingdom = @fields.sum(field => field.without_kingdom.tenths) / 10
  claim result == if real < without_kingdom { without_kingdom - real } else { 0 }

  max(-@gain(), 0)
}

// What the kingdom does by being there: the harvest after this week, less that if it stayed away.
pub spec fn Farm.saved_by_cover(self, week: Week, weather: Weather, kingdom: Position) -> Int {
  @grown(week, weather, kingdom).harvest()
    - @fields.sum(field => field.real.grown(week, weather, open_sky).tenths) / 10
}

// The most that soil which the kingdom has left damper can save in a week, or drier soil can spoil.
// A point of moisture is worth at most a tenth of a bushel.
pub spec fn Farm.worth_of_damp(self) -> Int {
  @fields.sum(field => max(field.real.moisture - field.without_kingdom.moisture, 0)).ceil_div(10)
}

pub spec fn Farm.cost_of_dryness(self) -> Int {
  @fields.sum(field => max(field.without_kingdom.moisture - field.real.moisture, 0)).ceil_div(10)
}

// However bad the weather, a village that the kingdom never covers has nothing to claim.
pub proof fn weather_alone_is_never_claimed(
  farm: Farm,
  week: Week,
  weather: Weather,
  kingdom: Position,
) {
  require every field in farm.fields { field.real == field.without_kingdom }
  require every field in farm.fields { kingdom.cover(field.square, Sun.in_week(week)) == open_sky }

  claim every field in farm.grown(week, weather, kingdom).fields {
    field.real == field.without_kingdom
  }

  claim farm.grown(week, weather, kingdom).loss() == 0
}

// In a wet week, the fields in the nine squares under the kingdom dry out. All others are watered.
pub proof fn rain_is_blocked_just_beneath(
  farm: Farm,
  at: Size,
  week: Week,
  weather: Weather,
  kingdom: Position,
) {
  require at < farm.fields.size and weather is :rain | :hail

  spec square = farm.fields[at].square
  spec before = farm.fields[at].real.moisture
  spec after = farm.grown(week, weather, kingdom).fields[at].real.moisture
  claim if -1 <= square.column - kingdom.center.column <= 1
      and -1 <= square.row - kingdom.center.row <= 1 {
    after < before or after == 0
  } else {
    after > before or after == 100
  }
}

// The bounds that `Field.at_risk` keeps for one field hold for the sum of them.
proof fn risks_add_up(fields: [Field], week: Week, weather: Weather) {
  spec at_risk = fields.sum(field => field.without_kingdom.tenths)
    - fields.sum(field => field.without_kingdom.tenths - field.at_risk(week, weather))
  spec if_left_alone = fields.sum(field => field.real.tenths)
    - fields.sum(field => field.real.grown(week, weather, open_sky).tenths)
  claim at_risk - if_left_alone
    <= fields.sum(field => max(field.real.moisture - field.without_kingdom.moisture, 0))
  claim if_left_alone - at_risk
    <= fields.sum(field => max(field.without_kingdom.moisture - field.real.moisture, 0))

  if fields.size > 0 { risks_add_up(fields[1..], week, weather) }
}
