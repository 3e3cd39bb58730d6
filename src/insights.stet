// What a farmer should know before they trust a forecast.
import time
import ../share/crop { Loss }
import ../share/units { Grams, Percent, Price }
import ./forecast { Facts, Forecast }
import ./growth { Growth }

// Farmed shrimp seldom gain more than this in a week.
const fastest_likely: Grams = 4

// The day on which the shrimp grow into a better grade.
pub data Crossing { day: time.Date, grade: Text, price: Price }

pub type Caution = old_sample | close_samples | no_growth | fast_growth

// `break_even_loss` is the weekly loss, from today on, at which the best week is no better than
// today.
pub data Insights {
  next_grade: Crossing? = none,
  break_even_loss: Loss? = none,
  cautions: List<Caution> = [],
}

pub fn about(ready: Forecast, facts: Facts) -> Insights {
  Insights {
    next_grade: next_grade(ready, facts),
    break_even_loss: break_even_loss(ready, facts),
    cautions: cautions(ready.growth, facts.today),
  }
}

// Looks as far as the forecast does.
fn next_grade(ready: Forecast, facts: Facts) -> Crossing? {
  ladder = try facts.ladder
  end = try ladder.end_of(ladder.position_of(ready.growth.size_on(facts.today)))
  last_day = (try ready.weeks.last()).projection.day
  day = try facts.today.through(last_day).first_where(it => ready.growth.size_on(it) >= end)
  grade = ladder.grade_of(ready.growth.size_on(day))
  Crossing { day, grade: grade.name, price: grade.price }
}

fn break_even_loss(ready: Forecast, facts: Facts) -> Loss? {
  if ready.best == 0 or facts.deal is not none { return none }
  ladder = try facts.ladder
  (now, best_day) = (ready.weeks[0], ready.weeks[ready.best].projection.day)

  // Waiting only risks the losses that are still to come, so start from the shrimp alive today.
  var worse = copy facts
  worse.estimates.stock.alive = now.alive
  worse.estimates.stock.counted_on = facts.today
  for tenths in facts.estimates.stock.weekly_loss.units..=1_000 {
    worse.estimates.stock.weekly_loss = Percent.units(tenths)
    later = forecast.week_on(best_day, worse, ready.growth, ladder)
    if later.value <= now.value { return worse.estimates.stock.weekly_loss }
  }

  none
}

fn cautions(growth: Growth, today: time.Date) -> List<Caution> {
  Caution.all.filter(caution => match caution {
    :old_sample => time.days_between(growth.latest.day, today) > 10
    :close_samples => growth.days() < 5
    :no_growth => growth.latest.weight <= growth.earlier.weight
    :fast_growth => growth.per_week() > fastest_likely
  })
}
