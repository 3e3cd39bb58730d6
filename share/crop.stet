// What a farmer tells the app about the shrimp in a pond.
import time
import ./units { Grams, Money, Percent }

pub type PondName = Text
  where not it.is_blank() and it.char_count() <= 40, "Enter a name of up to 40 characters."

// A pond's crops are numbered from 1, and no number is used twice. That tells a crop from another
// that looks the same.
pub type CropNumber = distinct Int

pub type SampleWeight = Grams where 0.1 <= it <= 200, "Enter a weight from 0.1 to 200 grams."
pub type Headcount = Int where 0 <= it <= 100_000_000, "Enter a number from 0 to 100,000,000."
pub type Loss = Percent where 0 <= it <= 100, "Enter a percentage from 0 to 100."
pub type FeedCost = Money where 0 <= it <= 1_000_000, "Enter a cost from 0 to 1,000,000."

// The average weight of the shrimp that were netted on one day.
pub data Sample { key day: time.Date, weight: SampleWeight }

// A crop's samples go oldest first, with at most one for each day.
pub type Samples = List<Sample> where are_in_order(it)

fn are_in_order(samples: [Sample]) -> Bool {
  for later in 1..samples.size {
    if samples[later - 1].day >= samples[later].day { return false }
  }

  true
}

pub data Stock { alive: Headcount, counted_on: time.Date, weekly_loss: Loss }

// The feed cost is kept apart, so that whatever is worked out for the buyer needn't be given it.
pub data Estimates { stock: Stock, daily_feed: FeedCost }
