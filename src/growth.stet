// How a pond's shrimp grow, and how many of them live.
import time
import ../share/crop { Headcount, Sample, Stock }
import ../share/units { Grams, heaviest, Weight }

// One week's sample can easily be half a gram out, so growth is measured over at least this many
// days where the samples allow.
const baseline_days = 14

// The two samples that a pond's growth is measured between.
pub data Growth { earlier: Sample, latest: Sample } where earlier.day < latest.day

// `samples` are oldest first, with at most one for each day.
pub fn recent_growth(samples: [Sample]) -> Growth? {
  claim (result is none) == (samples.size < 2)
  claim if result is some(growth) {
    samples.has(growth.earlier) and samples.last() == growth.latest
  }

  // It's measured from the newest sample that's at least 14 days older, or else from the oldest.
  claim if result is some(growth) {
    any from in 0..samples.size {
      samples[from] == growth.earlier
        and (from == 0 or time.days_between(samples[from].day, growth.latest.day) >= 14)
        and every newer in from + 1..samples.size {
          time.days_between(samples[newer].day, growth.latest.day) < 14
        }
    }
  }

  if samples.size < 2 { return none }
  latest = samples[samples.size - 1]
  position = samples.find_last_where(it => time.days_between(it.day, latest.day) >= baseline_days)
  Growth { earlier: samples[position else 0], latest }
}

pub fn Growth.days(self) -> Int { time.days_between(@earlier.day, @latest.day) }

// Shrimp don't shrink, so a lighter sample counts as no growth.
fn Growth.gain_in(self, days: Int) -> Grams {
  claim result >= 0
  claim result.units == tenths_gained(self, days)

  gained = @latest.weight - @earlier.weight
  if gained <= 0 or days <= 0 { return 0 }
  (gained * days).div(@days(), :half_up)
}

pub fn Growth.per_week(self) -> Grams { @gain_in(7) }

// This is rounded to the tenth of a gram that the page shows, so the size that a farmer reads is
// the one that's graded.
pub fn Growth.size_on(self, day: time.Date) -> Weight {
  claim result >= @latest.weight
  spec ahead = time.days_between(@latest.day, day)
  claim result.units == min(@latest.weight.units + tenths_gained(self, ahead), 2_000)

  min(@latest.weight + @gain_in(time.days_between(@latest.day, day)), heaviest)
}

// How far the straight line through the two samples rises in this many days, to the nearest tenth
// of a gram.
spec fn tenths_gained(growth: Growth, days: Int) -> Int {
  rise = growth.latest.weight.units - growth.earlier.weight.units
  run = time.days_between(growth.earlier.day, growth.latest.day)
  if rise <= 0 or days <= 0 { return 0 }
  (rise * days) / run + if 2 * ((rise * days) % run) >= run { 1 } else { 0 }
}

// Each full week since the count loses its share of those left, and part of a week loses part.
pub fn alive_on(stock: Stock, day: time.Date) -> Headcount {
  claim result <= stock.alive
  claim if stock.weekly_loss == 0 { result == stock.alive }
  claim result == left_after(stock, max(0, time.days_between(stock.counted_on, day)))

  days = max(0, time.days_between(stock.counted_on, day))
  lost_per_thousand = stock.weekly_loss.units
  var alive: Int = stock.alive
  for weeks in 0..days / 7 {
    invariant alive == left_after_weeks(stock, weeks)

    alive -= alive * lost_per_thousand / 1_000
  }

  alive - alive * lost_per_thousand * (days % 7) / 7_000
}

// Only whole shrimp are lost.
spec fn left_after(stock: Stock, days: Int) -> Int {
  on_last_full_week = left_after_weeks(stock, days / 7)
  on_last_full_week - on_last_full_week * stock.weekly_loss.units * (days % 7) / 7_000
}

spec fn left_after_weeks(stock: Stock, weeks: Int) -> Int {
  claim 0 <= result <= stock.alive

  if weeks <= 0 { return stock.alive }
  week_before = left_after_weeks(stock, weeks - 1)
  week_before - week_before * stock.weekly_loss.units / 1_000
}
