// Whole reigns, played by erratic rulers with the auditor at their side.
import random { Rng }
import ../pilot { best_place }
import ../vale { Village, all_squares }
import ./auditor { Audit }

// A ruler steers at random one week in `blunder_odds`, and otherwise to the best place in reach.
table Steering | blunder_odds: Int {
  wild         | 1
  sloppy       | 3
  careful      | 20
}

// Both haggle. A yielding ruler then takes the village's terms or makes a gift, and tries to fly
// off.
type Temper = stubborn | yielding

// Something more that a ruler does every week.
type Habit = buys_ahead | flies_on

type Ruler { steering: Steering, temper: Temper, habit: Habit? = none }

fn any_village(edit rng: Rng) -> Village { rng.sample(Village.all, 1)[0] }

fn change_height(edit audit: Audit, edit rng: Rng) {
  audit.fly(audit.kingdom.center, rng.between(1, 2))
}

// Deals with one village, and tries to unmoor and fly after each offer or purchase.
fn deal_and_fly_on(edit audit: Audit, edit rng: Rng) {
  village = any_village(edit rng)
  for _ in 0..rng.below(4) {
    match rng.below(3) {
      0 => audit.sell(village, rng.between(8, 30))
      1 => audit.pay(village, rng.between(1, 25))
      else => audit.buy(village, rng.between(1, 40))
    }

    audit.unmoor()
    change_height(edit audit, edit rng)
  }
}

fn steer(edit audit: Audit, edit rng: Rng, steering: Steering) {
  if rng.below(steering.blunder_odds) == 0 {
    audit.fly(rng.sample(all_squares(), 1)[0], rng.between(1, 4))
  } else {
    place = best_place(audit.game)
    audit.fly(place.center, place.height)
  }
}

fn haggle(edit audit: Audit, edit rng: Rng, village: Village, temper: Temper) {
  for _ in 0..rng.below(3) { audit.sell(village, rng.between(5, 14)) }
  for _ in 0..rng.below(3) { audit.pay(village, rng.between(12, 30)) }
  if temper == :yielding {
    audit.sell(village, if rng.below(4) == 0 { 0 } else { none })
    audit.pay(village, none)
  }
}

// Tries for some grain, and now and then for a great deal.
fn buy_ahead(edit audit: Audit, edit rng: Rng) {
  most = if rng.below(4) == 0 { 450 } else { 60 }
  audit.buy(any_village(edit rng), rng.between(1, most))
}

fn audit_reign(seed: Int, ruler: Ruler) {
  var audit = Audit.new(seed), rng = random.new(seed)
  while not audit.game.is_over() {
    if audit.weeks_passed == 20 { audit.begin_year() }
    if ruler.habit == :flies_on { deal_and_fly_on(edit audit, edit rng) }
    steer(edit audit, edit rng, ruler.steering)
    for village in Village.all { haggle(edit audit, edit rng, village, ruler.temper) }
    if ruler.habit == :buys_ahead { buy_ahead(edit audit, edit rng) }
    if ruler.temper == :yielding { change_height(edit audit, edit rng) }
    audit.end_week()
  }
}

test "every preview, receipt and account agrees with the auditor's books" {
  set_time_limit(120s)
  ruler = Ruler { steering: each(Steering.all), temper: each(Temper.all) }
  audit_reign(seed: each(Int.min_value(), 0, 1, 2, Int.max_value()), ruler)
}

test "the auditor agrees with a reign of blunders, whatever the seed" (seed: Int, temper: Temper) {
  set_time_limit(120s)
  audit_reign(seed, Ruler { steering: :wild, temper })
}

test "the auditor agrees with a reign that buys grain ahead" {
  set_time_limit(120s)
  ruler = Ruler { steering: each(Steering.all), temper: each(Temper.all), habit: :buys_ahead }
  audit_reign(seed: each(0..4), ruler)
}

test "the auditor agrees with a reign that hauls up the basket and flies on" {
  set_time_limit(120s)
  ruler = Ruler { steering: each(:sloppy, :careful), temper: each(Temper.all), habit: :flies_on }
  audit_reign(seed: each(0..4), ruler)
}

// Seed 519622 has a first year whose weather alone leaves too little for sale.
test "the auditor agrees with a reign in which grain runs out" {
  set_time_limit(120s)
  ruler = Ruler {
    steering: each(:wild, :careful),
    temper: each(Temper.all),
    habit: each(none, :buys_ahead),
  }

  audit_reign(seed: 519_622, ruler)
}
