import ../share/crop { FeedCost, Sample, Stock }
import ./testing/values { facts_with, forecast_of, march, sample }

fn insights_of(facts: Facts) -> Insights { about(forecast_of(facts), facts) }

fn with_samples(samples: List<Sample>) -> Insights {
  insights_of(Facts { ..facts_with(), samples })
}

test "the next grade is reached on a day, which needn't be a Monday" {
  // At 2 g a week, 17 g becomes 19.9 g in ten days and 20.1 g in eleven.
  expect with_samples([sample(-6, 15), sample(1, 17)]).next_grade
    == Crossing { day: march(12), grade: "Large", price: 6.5 }
  expect with_samples([sample(-6, 16.5), sample(1, 17)]).next_grade is none
  expect with_samples([sample(-6, 20), sample(1, 22)]).next_grade is none
}

test "waiting stops paying at the break-even loss, and not before" {
  // Two weeks on, 2,000 kg less losses at $6.50 has to cover $8,500 and $1,400 of feed. That takes
  // 1,524 kg, and losing 12.7% twice leaves 1,524 kg.
  expect insights_of(facts_with()).break_even_loss == 12.8
  expect insights_of(facts_with(daily_feed: 1_000)).break_even_loss is none
}

test "the break-even loss doesn't depend on when the shrimp were counted" {
  // Twelve weeks at 2% leave the same 100,000 shrimp today.
  var facts = facts_with()
  facts.estimates.stock = Stock { alive: 127_426, counted_on: march(1 - 84), weekly_loss: 2 }
  expect forecast_of(facts).weeks[0].alive == 100_000
  expect insights_of(facts).break_even_loss == 12.8
}

// Whether the best week is still worth more than today is shown to be, if today's shrimp die at
// this rate from now on.
fn waiting_pays(facts: Facts, weekly_loss: Loss) -> Bool {
  shown = forecast_of(facts)
  var recounted = copy facts
  recounted.estimates.stock = Stock {
    alive: shown.weeks[0].alive,
    counted_on: facts.today,
    weekly_loss,
  }

  forecast_of(recounted).weeks[shown.best].value > shown.weeks[0].value
}

type Weekday = Int where 1 <= it <= 7
type Age = Int where 0 <= it <= 365
type UsualLoss = Loss where it <= 5
type UsualFeed = FeedCost where it <= 400

test "the break-even loss is the least at which today's shrimp aren't worth keeping" (
  weekday: Weekday,
  count_age: Age,
  weekly_loss: UsualLoss,
  daily_feed: UsualFeed,
) {
  var facts = facts_with(weekly_loss, daily_feed)
  facts.today = march(weekday)
  facts.estimates.stock.counted_on = march(weekday - count_age)
  if insights_of(facts).break_even_loss is some(loss) {
    expect not waiting_pays(facts, loss)
    expect loss == weekly_loss or waiting_pays(facts, loss - 0.1)
  } else {
    expect forecast_of(facts).best == 0 or waiting_pays(facts, 100)
  }
}

test "doubtful samples get a caution" {
  expect with_samples([sample(-16, 15), sample(-9, 17)]).cautions == []
  expect with_samples([sample(-17, 15), sample(-10, 17)]).cautions == [:old_sample]
  expect with_samples([sample(-3, 16), sample(1, 17)]).cautions == [:close_samples]
  expect with_samples([sample(-6, 17), sample(1, 17)]).cautions == [:no_growth]
  expect with_samples([sample(-6, 7.1), sample(1, 17)]).cautions == [:fast_growth]
}
