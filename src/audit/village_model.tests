// All that the auditor knows of one village. Its arithmetic and its numbers are its own, so that a
// slip in the game's isn't repeated here.
import ../crops { Plot }
import ../farm { Field }
import ../nature_model
import ../neighbor { Sky }
import ../shadow { Cover }
import ../vale { Village, all_squares }

const no_cover = Cover { shade: 0, is_beneath: false }

pub data VillageModel {
  id: Village,
  fields: List<Field>,
  goodwill: Int = 60,
  rejections: Int = 0,      // This week's.
  has_shade: Bool = false,  // This week's.
  sold_ahead: Int = 0,      // Bushels of old grain, this year.
  claimed: Int = 0,         // Bushels lost in past years.
  paid: Int = 0,            // Bushels paid for in the whole reign.
}

fn sown(village: Village) -> List<Field> {
  var fields = List<Field>()
  for square in all_squares() {
    :field(owner, crop) = square.ground() else continue
    plot = nature_model.sown(crop)
    if owner == village {
      fields.push(Field { square, real: plot, without_kingdom: plot })
    }
  }

  fields
}

pub fn VillageModel.new(id: Village) -> VillageModel { VillageModel { id, fields: sown(id) } }

pub fn VillageModel.title(self) -> Str { @id.title }

pub fn VillageModel.harvest(self) -> Int { @fields.sum(field => field.real.tenths) / 10 }

pub fn VillageModel.harvest_without_kingdom(self) -> Int {
  @fields.sum(field => field.without_kingdom.tenths) / 10
}

pub fn VillageModel.wheat(self) -> Int {
  @fields.filter(field => field.real.crop == :wheat).sum(field => field.real.tenths) / 10
}

pub fn VillageModel.gain(self) -> Int { @harvest() - @harvest_without_kingdom() }
pub fn VillageModel.loss(self) -> Int { max(-@gain(), 0) }
pub fn VillageModel.grievance(self) -> Int { max(@claimed + @loss() - @paid, 0) }
pub fn VillageModel.credit(self) -> Int { max(@paid - @claimed - @loss(), 0) }

pub fn VillageModel.for_sale(self) -> Int {
  if @goodwill > 0 { @wheat() / 2 } else { 0 }
}

pub fn VillageModel.harvest_price(self, market_price: Int) -> Int {
  (market_price * (130 - @goodwill / 2) + 99) / 100
}

pub fn VillageModel.cost_of_old_grain(self, market_price: Int, count: Int) -> Int {
  List.filled_by(count, nth => @harvest_price(market_price) + (@sold_ahead + nth) / 10).sum()
}

pub fn VillageModel.sway(edit self, points: Int) {
  if @goodwill > 0 { @goodwill = (@goodwill + points).clamp(0, 100) }
}

pub fn VillageModel.take_payment(edit self, bushels: Int) {
  @paid += bushels
  @sway(bushels / 12)
}

fn VillageModel.grown(self, sky: Sky) -> List<Field> {
  @fields.map(field => {
    cover = nature_model.cover(sky.kingdom, field.square, sky.week)
    Field {
      square: field.square,
      real: nature_model.grown(field.real, sky.week, sky.weather, cover),
      without_kingdom: nature_model.grown(field.without_kingdom, sky.week, sky.weather, no_cover),
    }
  })
}

pub fn VillageModel.gain_under(self, sky: Sky) -> Int {
  // With no kingdom, a field would suffer as a full crop on that soil does, until it had none left.
  var without_kingdom = 0
  for field in @fields {
    full = Plot { ..field.without_kingdom, tenths: 1000 }
    harm = 1000 - nature_model.grown(full, sky.week, sky.weather, no_cover).tenths
    without_kingdom += field.without_kingdom.tenths - min(harm, field.real.tenths)
  }

  @grown(sky).sum(field => field.real.tenths) / 10 - without_kingdom.floor_div(10) - @gain()
}

pub fn VillageModel.after_week(self, sky: Sky) -> VillageModel {
  var after = VillageModel { ..self, fields: @grown(sky), rejections: 0, has_shade: false }
  after.sway(min(@gain_under(sky), 0) / 6 - min(@grievance(), after.grievance()) / 20)
  after
}

pub fn VillageModel.begin_year(edit self) {
  @claimed += @loss()
  @fields = sown(@id)
  @sold_ahead = 0
  if @paid >= @claimed { @goodwill = max(@goodwill, 25) }
}
