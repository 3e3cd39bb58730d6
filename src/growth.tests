import ../share/crop { SampleWeight }
import ./testing/values { march, sample }

fn growth_of(samples: [Sample]) -> Growth { recent_growth(samples) else panic("too few samples") }

test "there's no growth to extend until there are two samples" {
  expect recent_growth([]) is none and recent_growth([sample(1, 12)]) is none
  expect growth_of([sample(1, 12), sample(8, 13.5)]).per_week() == 1.5
}

test "growth is measured over the last two weeks, and not the whole crop" {
  growth = growth_of([sample(1, 5), sample(8, 10), sample(15, 11.5), sample(22, 12)])
  expect growth.earlier.day == march(8) and growth.per_week() == 1
  expect growth.size_on(march(22)) == 12 and growth.size_on(march(36)) == 14
  expect growth.size_on(march(26)) == 12.6  // 12.57, rounded
}

test "two samples a day apart don't set the rate if there's an older one" {
  expect growth_of([sample(1, 10), sample(14, 11), sample(15, 12)]).per_week() == 1
}

test "shrimp neither shrink nor grow without end" {
  expect growth_of([sample(1, 12), sample(8, 11)]).size_on(march(50)) == 11
  expect growth_of([sample(1, 1), sample(2, 100)]).size_on(march(5_000)) == 200
}

test "losses compound by the week, from the day of the count" {
  stock = Stock { alive: 100_000, counted_on: march(1), weekly_loss: 7 }
  expect alive_on(stock, march(each(0, 1))) == 100_000
  expect alive_on(stock, march(4)) == 97_000
  expect alive_on(stock, march(8)) == 93_000
  expect alive_on(stock, march(15)) == 86_490
  expect alive_on(Stock { ..stock, weekly_loss: 100 }, march(8)) == 0
}

test "a later day never has more shrimp, or smaller ones" (
  stock: Stock,
  first: SampleWeight,
  second: SampleWeight,
  day: u8,
) {
  counted = Stock { ..stock, counted_on: march(1) }
  growth = growth_of([sample(1, first), sample(9, second)])
  (earlier, later) = (march(day), march(Int(day) + 1))
  expect alive_on(counted, later) <= alive_on(counted, earlier)
  expect growth.size_on(later) >= growth.size_on(earlier)
}
