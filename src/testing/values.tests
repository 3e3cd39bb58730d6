// The dates and the pond that most tests start from. The price list is in share/grades.tests.
import time
import ../../share/crop { Estimates, FeedCost, Headcount, Loss, Sample, SampleWeight, Stock }
import ../../share/grades { Grade, Ladder, three_grades }
import ../forecast { Facts, Forecast, outlook }
import ../ponds { Details }

// Day 1 is Monday, March 1, 2027, when a scene starts. Day 0 is the last of February.
pub fn march(day: Int) -> time.Date {
  time.Date { year: 2027, month: 3, day: 1 }.plus_days(day - 1) else panic("that's near 2027")
}

pub fn sample(day: Int, weight: SampleWeight) -> Sample { Sample { day: march(day), weight } }

// On March 1 there are 100,000 shrimp of 17 g, which gain 1.5 g a week.
pub fn facts_with(weekly_loss: Loss = 2, daily_feed: FeedCost = 100) -> Facts {
  stock = Stock { alive: 100_000, counted_on: march(1), weekly_loss }
  Facts {
    samples: [sample(-6, 15.5), sample(1, 17)],
    estimates: Estimates { stock, daily_feed },
    ladder: three_grades(),
    today: march(1),
  }
}

pub fn forecast_of(facts: Facts) -> Forecast {
  :ready(forecast) = outlook(facts) else panic("there's no forecast")
  forecast
}

// 100,000 shrimp, counted on March 1.
pub fn details_for(name: Str, weekly_loss: Loss = 2, daily_feed: FeedCost = 100) -> Details {
  Details { name, estimates: facts_with(weekly_loss, daily_feed).estimates }
}

pub fn new_crop(alive: Headcount = 200_000) -> Details {
  var details = details_for("North", 3, 40)
  details.estimates.stock.alive = alive
  details
}

pub fn two_grades() -> Ladder {
  Ladder {
    grades: [
      Grade { id: 8, name: "Little", from: 0, price: 3 },
      Grade { id: 9, name: "Big", from: 18, price: 4.5 },
    ],
  }
}
