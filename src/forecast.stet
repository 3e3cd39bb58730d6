// What a pond is worth this week and in each of the next few, after the feed that it takes to get
// there. Feed that has already been eaten costs the same whichever week is chosen, so it's left
// out.
import time
import ../share/crop { Estimates, FeedCost, Headcount, Sample, Stock }
import ../share/grades { Ladder }
import ../share/units { Grams, Kilos, Money, Price, Weight }
import ./growth { alive_on, Growth, recent_growth }

pub const week_count = 6

// A straight line says little about shrimp that haven't been weighed for longer than this.
const max_sample_age = 28

// A week is close to the edge if this share of its projected size would fetch a lower price.
const edge_percent = 95

// What a harvest would bring in. `week` is its Monday, and `day` is the day that it's valued on.
// The buyer is shown this, so nothing in it may depend on feed costs.
pub data Projection {
  week: time.Date,
  day: time.Date,
  size: Weight,
  kilos: Kilos,
  grade: Text,
  list_price: Price,
}

// The grades and prices that the buyer has confirmed for a week.
pub data Deal { week: time.Date, ladder: Ladder }

// The lower price that a week is close to, and its value after feed at that price.
pub data Edge { price: Price, value: Money }

// `grade` and `price` are what the week is valued at. Its projection always goes by the list.
pub data Week {
  projection: Projection,
  alive: Headcount,
  grade: Text,
  price: Price,
  is_confirmed: Bool,
  feed: Money,
  value: Money,
  edge: Edge?,
}

// `best` is the position of the week that's worth most, and `best_unmarked` the same among those
// that aren't close to the edge.
pub data Forecast {
  growth: Growth,
  weekly_gain: Grams,
  weeks: List<Week>,
  best: Size,
  best_unmarked: Size?,
}

pub type Outlook = harvested | too_few_samples | samples_too_old | no_prices | ready(Forecast)

// Everything that a forecast is worked out from.
pub data Facts {
  samples: List<Sample>,
  estimates: Estimates,
  ladder: Ladder?,
  deal: Deal? = none,
  today: time.Date,
}

pub fn outlook(facts: Facts) -> Outlook {
  claim (result is :too_few_samples) == (facts.samples.size < 2)
  claim (result is :ready(_))
    == (facts.samples.size >= 2
      and facts.ladder is not none
      and time.days_between(facts.samples[facts.samples.size - 1].day, facts.today) <= 28)

  claim if result is :ready(ready) { is_forecast_of(ready, facts) }

  // No week is valued on a day that has gone, or is credited with feed, or with uncounted shrimp.
  claim if result is :ready(ready) {
    every week in ready.weeks {
      week.projection.day >= facts.today
        and week.feed >= 0
        and week.alive <= facts.estimates.stock.alive
    }
  }

  // Nobody is told to wait for a week that's worth no more than today, or less than another.
  claim if result is :ready(ready) {
    (ready.best == 0 or ready.weeks[ready.best].value > ready.weeks[0].value)
      and every week in ready.weeks { week.value <= ready.weeks[ready.best].value }
  }

  claim if result is :ready(ready) { is_best_unmarked(ready.best_unmarked, ready.weeks, 6) }

  growth = recent_growth(facts.samples) else return :too_few_samples
  if time.days_between(growth.latest.day, facts.today) > max_sample_age { return :samples_too_old }
  ladder = facts.ladder else return :no_prices
  weeks = List.filled_by(week_count, ahead => {
    week_on(harvest_day(facts.today, ahead), facts, growth, ladder)
  })

  :ready(Forecast {
    growth,
    weekly_gain: growth.per_week(),
    weeks,
    best: best_of(weeks),
    best_unmarked: best_unmarked_of(weeks),
  })
}

// This week is valued today, and each later one on its Monday. The shrimp have then reached their
// grade whichever day of that week they're harvested.
pub fn harvest_day(today: time.Date, weeks_ahead: Size) -> time.Date {
  claim is_valued_on(result, today, weeks_ahead)

  if weeks_ahead == 0 { return today }
  today.monday().plus_days(7 * weeks_ahead) else panic("that's before the year 10000")
}

pub fn week_on(day: time.Date, facts: Facts, growth: Growth, ladder: Ladder) -> Week {
  claim result.projection.day == day
  claim is_projected(result.projection, growth, facts.estimates.stock, ladder)
  claim is_valued(result, facts)
  claim is_marked(result, facts, ladder)

  Estimates { stock, daily_feed } = facts.estimates
  projection = project(day, growth, stock, ladder)
  confirmed = if facts.deal?.week == projection.week { facts.deal?.ladder } else { none }
  paid_by = confirmed else ladder
  grade = paid_by.grade_of(projection.size)
  feed = to_dollars(daily_feed * time.days_between(facts.today, day))
  Week {
    projection,
    alive: alive_on(stock, day),
    grade: grade.name,
    price: grade.price,
    is_confirmed: confirmed is not none,
    feed,
    value: to_dollars(grade.price * projection.kilos) - feed,
    edge: price_past_edge(paid_by, projection.size)
      .map(price => Edge { price, value: to_dollars(price * projection.kilos) - feed }),
  }
}

fn price_past_edge(ladder: Ladder, size: Weight) -> Price? {
  claim is_price_past_edge(result, ladder, size)

  // Each grade starts at a whole tenth of a gram, so rounding down never changes the grade.
  smaller = ladder.position_of((size * edge_percent).div(100, :down))
  lower = ladder.grades[smaller].price
  if lower < ladder.grades[ladder.position_of(size)].price { lower } else { none }
}

// The page shows no cents. Rounding here keeps the differences between its figures exact.
fn to_dollars(amount: Money) -> Money {
  amount.round(0, :half_up) else panic("it's far from overflow")
}

fn project(day: time.Date, growth: Growth, stock: Stock, ladder: Ladder) -> Projection {
  size = growth.size_on(day)
  grade = ladder.grade_of(size)
  kilos = (size * alive_on(stock, day)).to_int(:down) / 1_000
  Projection { week: day.monday(), day, size, kilos, grade: grade.name, list_price: grade.price }
}

// Waiting has risks that no forecast knows about, so a tie goes to the earlier week.
fn best_of(weeks: [Week]) -> Size {
  require not weeks.is_empty()
  claim result < weeks.size
  claim every week in weeks { week.value <= weeks[result].value }
  claim every earlier in 0..result { weeks[earlier].value < weeks[result].value }

  var best: Size = 0
  for position, week in weeks {
    if week.value > weeks[best].value { best = position }
  }

  best
}

fn best_unmarked_of(weeks: [Week]) -> Size? {
  claim is_best_unmarked(result, weeks, weeks.size)

  var best: Size? = none
  for position, week in weeks {
    if week.edge is none and (best is not some(so_far) or week.value > weeks[so_far].value) {
      best = position
    }
  }

  best
}

// ## What a forecast has to say

// The six weeks from today's, each worked out from these facts and no others.
pub spec fn is_forecast_of(ready: Forecast, facts: Facts) -> Bool {
  recent_growth(facts.samples) == ready.growth
    and ready.weeks.size == 6
    and facts.ladder is some(ladder)
    and every ahead, week in ready.weeks {
      is_valued_on(week.projection.day, facts.today, ahead)
        and is_projected(week.projection, ready.growth, facts.estimates.stock, ladder)
        and is_valued(week, facts)
        and is_marked(week, facts, ladder)
    }
}

pub spec fn is_valued_on(day: time.Date, today: time.Date, weeks_ahead: Int) -> Bool {
  if weeks_ahead == 0 {
    day == today
  } else {
    time.days_between(today.monday(), day) == 7 * weeks_ahead
  }
}

// The weight is the size times the number alive, in whole kilograms. A size's units are tenths of a
// gram, so a kilogram has 10,000.
pub spec fn is_projected(shown: Projection, growth: Growth, stock: Stock, ladder: Ladder) -> Bool {
  shown.week == shown.day.monday()
    and shown.size == growth.size_on(shown.day)
    and shown.kilos == shown.size.units * alive_on(stock, shown.day) / 10_000
    and shown.grade == ladder.grade_of(shown.size).name
    and shown.list_price == ladder.grade_of(shown.size).price
}

// A confirmed week is valued at the confirmed grade that holds its size, whatever the list says.
spec fn is_valued(week: Week, facts: Facts) -> Bool {
  Projection { day, size, kilos, grade, list_price, .. } = week.projection
  has_right_price = if facts.deal is some(deal) and deal.week == day.monday() {
    held = deal.ladder.grade_of(size)
    week.is_confirmed and week.grade == held.name and week.price == held.price
  } else {
    not week.is_confirmed and week.grade == grade and week.price == list_price
  }

  has_right_price
    and week.alive == alive_on(facts.estimates.stock, day)
    and is_rounded(week.feed, facts.estimates.daily_feed * time.days_between(facts.today, day))
    and is_rounded(week.value + week.feed, week.price * kilos)
}

// A confirmed week goes by its confirmed grades, and the others by the list.
spec fn is_marked(week: Week, facts: Facts, listed: Ladder) -> Bool {
  opaque

  Projection { day, size, kilos, .. } = week.projection
  ladder = if facts.deal is some(deal) and deal.week == day.monday() { deal.ladder } else { listed }
  is_price_past_edge(week.edge?.price, ladder, size)
    and (week.edge is not some(edge) or is_rounded(edge.value + week.feed, edge.price * kilos))
}

// `lower` is what exactly 95% of the size fetches, or none if that's no less than the size does.
spec fn is_price_past_edge(lower: Price?, ladder: Ladder, size: Weight) -> Bool {
  opaque

  any position, grade in ladder.grades {
    100 * grade.from.units <= 95 * size.units
      and (position == ladder.grades.size - 1
        or 95 * size.units < 100 * ladder.grades[position + 1].from.units)
      and (if grade.price < ladder.grade_of(size).price {
        lower == grade.price
      } else {
        lower is none
      })
  }
}

// Of the first `count` weeks, this is the unmarked one that's worth most, or the earliest of
// equals.
spec fn is_best_unmarked(found: Size?, weeks: [Week], count: Int) -> Bool {
  best = found else return every other in 0..count { weeks[other].edge is not none }
  best < count and weeks[best].edge is none and every other in 0..count {
    weeks[other].edge is not none
      or weeks[other].value < weeks[best].value
      or (weeks[other].value == weeks[best].value and best <= other)
  }
}

spec fn is_rounded(shown: Money, exact: Money) -> Bool { exact - 0.5 <= shown <= exact + 0.5 }

// What a request tells the buyer is the same whatever the feed costs.
pub proof fn projections_hide_feed(
  day: time.Date,
  facts: Facts,
  growth: Growth,
  ladder: Ladder,
  other_feed: FeedCost,
) {
  claim week_on(day, facts, growth, ladder).projection
    == week_on(
      day,
      Facts { ..facts, estimates: Estimates { ..facts.estimates, daily_feed: other_feed } },
      growth,
      ladder,
    ).projection
}
