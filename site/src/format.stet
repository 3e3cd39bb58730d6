// How the page writes each kind of quantity.
import locale
import time
import ../../share/units { currency, Grams, Money, Percent, Weight }
import ../../src/forecast { Edge }

pub fn money(amount: Money) -> Text { locale.money(amount, currency) }

pub fn grams(weight: Grams) -> Text { "{locale.number(weight, decimals: 1)} g" }

pub fn size_range(from: Weight, end: Weight?) -> Text {
  next = end else return "{grams(from)} and over"
  if from == 0 { return "Under {grams(next)}" }
  "{grams(from)} to {grams(next - 0.1)}"
}

// A forecast is an estimate, so it's shown without cents.
pub fn whole_money(amount: Money) -> Text { locale.money(amount, currency, decimals: 0) }

// For a phone's narrow columns, as in 31.8k.
pub fn short_money(amount: Money) -> Text {
  if amount.abs() < 10_000 { return whole_money(amount) }
  thousands = amount.div(1_000, :down)  // Rounding here too would turn 11,045 into 11.1k.
  "{locale.money(thousands, currency, decimals: 1)}k"
}

pub fn day(date: time.Date) -> Text { locale.date(date, :month_and_day) }

pub fn percent(share: Percent) -> Text { "{locale.number(share, decimals: 1)}%" }

pub fn change(amount: Money) -> Text {
  if amount == 0 { return "–" }
  "{if amount > 0 { "+" } else { "−" }}{whole_money(amount.abs())}"
}

pub fn kilos(weight: Int) -> Text { "{locale.number(weight)} kg" }

pub fn at_edge(edge: Edge) -> Text { "{whole_money(edge.value)} at {money(edge.price)}" }

pub fn week_name(weeks_ahead: Int, monday: time.Date) -> Text {
  if weeks_ahead == 0 { "This week" } else { day(monday) }
}
