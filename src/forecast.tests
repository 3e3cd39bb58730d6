import ../share/crop { SampleWeight }
import ../share/grades { three_grades }
import ./testing/values { facts_with, forecast_of, march, sample }

test "each week is worth its kilograms at its grade's price, less the feed until then" {
  forecast = forecast_of(facts_with())
  lines = forecast.weeks.map(week => {
    Projection { day, size, kilos, grade, .. } = week.projection
    "{day} {size} {week.alive} {kilos} {grade} {week.feed} {week.value}"
  })

  expect lines == [
    "2027-03-01 17.0 100000 1700 Medium 0.00 8500.00",
    "2027-03-08 18.5 98000 1813 Medium 700.00 8365.00",
    "2027-03-15 20.0 96040 1920 Large 1400.00 11080.00",
    "2027-03-22 21.5 94120 2023 Large 2100.00 11050.00",
    "2027-03-29 23.0 92238 2121 Large 2800.00 10987.00",
    "2027-04-05 24.5 90394 2214 Large 3500.00 10891.00",
  ]
  expect forecast.best == 2
}

test "on a Friday, this week is today and next week is three days of feed away" {
  [this_week, next_week, ..] =
    forecast_of(Facts { ..facts_with(), today: march(5) }).weeks else panic("there are six")
  expect this_week.projection.week == march(1) and this_week.projection.size == 17.9
  expect this_week.feed == 0
  expect next_week.projection.day == march(8) and next_week.feed == 300
}

test "costly feed makes today the best week, and can make a later one a loss" {
  forecast = forecast_of(facts_with(daily_feed: 1_000))
  expect forecast.best == 0 and forecast.weeks[2].value == -1_520
}

test "a tie goes to the earlier week" {
  stalled = Facts { ..facts_with(0, 0), samples: [sample(-6, 17), sample(1, 17)] }
  expect forecast_of(stalled).best == 0
}

test "only the confirmed week has the confirmed price" {
  deal = Deal { week: march(8), ladder: three_grades(medium: 6, large: 7) }
  weeks = forecast_of(Facts { ..facts_with(), deal }).weeks
  expect weeks[..3].map(week => "{week.price} {week.is_confirmed}")
    == ["5.00 false", "6.00 true", "6.50 false"]
  expect weeks[1].value == 10_178
}

fn marks(facts: Facts) -> List<Text> {
  forecast_of(facts).weeks.filter_map(week => {
    week.edge.map(edge => "{week.projection.week} {week.value} {edge.value} {edge.price}")
  })
}

fn stalled_at(weight: SampleWeight) -> Facts {
  Facts { ..facts_with(), samples: [sample(-6, weight), sample(1, weight)] }
}

test "a week is marked if 95% of its size, not rounded, would fetch less" {
  expect marks(facts_with()) == ["2027-03-15 11080.00 8200.00 5.00"]
  expect marks(stalled_at(21)).size == 6
  expect marks(stalled_at(each(0.1, 19.9, 21.1, 200))).is_empty()
}

test "the best unmarked week is the most valuable one, or the earlier of equals" {
  expect forecast_of(facts_with()).best_unmarked == 3
  expect forecast_of(stalled_at(21)).best_unmarked is none

  // Each week adds 150 kg at $7.00, which just pays for its feed.
  level = forecast_of(Facts { ..facts_with(0, 150), ladder: three_grades(large: 7) })
  expect level.weeks[2..].all(week => week.value == 11_900)
  expect level.best == 2 and level.best_unmarked == 3
}

test "the lower price is that of 95% of the size, even two grades down" {
  var narrow = copy three_grades().grades
  narrow[1].from = 19.1
  expect marks(Facts { ..facts_with(), ladder: Ladder { grades: narrow } })
    == ["2027-03-15 11080.00 6280.00 4.00"]
  narrow[1].from = 19
  expect marks(Facts { ..facts_with(), ladder: Ladder { grades: narrow } }) == marks(facts_with())
}

test "a confirmed week is marked by its confirmed prices" {
  var facts = facts_with()
  facts.deal = Deal { week: march(15), ladder: three_grades(medium: 5.2, large: 6.4) }
  expect marks(facts) == ["2027-03-15 10888.00 8584.00 5.20"]
  level = three_grades().grades.map(grade => grades.Grade { ..grade, price: 6.4 })
  facts.deal = Deal { week: march(15), ladder: Ladder { grades: level } }
  expect marks(facts).is_empty() and forecast_of(facts).weeks[2].value == 10_888
}

test "there's no forecast without two samples, a recent one and a price list" {
  expect outlook(Facts { ..facts_with(), samples: [] }) is :too_few_samples
  expect outlook(Facts { ..facts_with(), samples: [sample(1, 17)] }) is :too_few_samples
  expect outlook(Facts { ..facts_with(), today: march(29) }) is :ready(_)
  expect outlook(Facts { ..facts_with(), today: march(30) }) is :samples_too_old
  expect outlook(Facts { ..facts_with(), ladder: none }) is :no_prices
}

test "the largest pond that can be entered is valued without overflow" {
  stock = Stock { alive: 100_000_000, counted_on: march(1), weekly_loss: 0 }
  facts = Facts {
    ..facts_with(),
    samples: [sample(0, 0.1), sample(1, 200)],
    estimates: Estimates { stock, daily_feed: 1_000_000 },
  }

  expect forecast_of(facts).weeks[5].value == 95_000_000
}
