// A forecast in a farmer's words.
import time
import ../../src/forecast { Forecast }
import ../../src/reports { PondReport }
import ./format

// What to do next, in a few words.
pub fn headline(report: PondReport) -> Text {
  if confirmed_week(report) is some(monday) {
    if monday < report.today.monday() { return "The delivery hasn't been recorded yet" }
    return "Harvest in the week of {format.day(monday)}"
  }

  match report.outlook {
    :harvested => "Ready for a new crop"
    :too_few_samples => "A forecast needs two samples"
    :samples_too_old => "A forecast needs a new sample"
    :no_prices => "Waiting for the price list"
    :ready(ready) => best_week(ready)
  }
}

fn confirmed_week(report: PondReport) -> time.Date? {
  harvest = try report.harvest
  if harvest.standing.status is :confirmed { harvest.terms.projection.week } else { none }
}

fn best_week(ready: Forecast) -> Text {
  best = ready.weeks[ready.best]
  gain = format.whole_money(best.value - ready.weeks[0].value)
  match ready.best {
    0 => "Harvest this week"
    1 => "Wait until next week for {gain} more"
    _ if ready.best == ready.weeks.size - 1 =>
      "Keep growing, for {gain} more by {format.day(best.projection.week)}"
    else => "Wait until {format.day(best.projection.week)} for {gain} more"
  }
}

// The reason for the headline.
pub fn explanation(report: PondReport) -> Text {
  match report.outlook {
    :harvested if report.harvest?.standing.status != :accepted => "The buyer has recorded a weight for this crop. If nothing was delivered, say so before you start a new one."
    :harvested =>
      "This crop has been delivered. Start a new one when you've stocked the pond again."
    :too_few_samples if report.pond.samples.is_empty() =>
      "Add this week's sample weight, and last week's if you have it."
    :too_few_samples => "Add one more sample, so that there's some growth to go by."
    :samples_too_old => "The last sample is over four weeks old, which is too long ago to go by."
    :no_prices => "The forecast will appear as soon as the packing house posts its prices."
    :ready(ready) if ready.weeks.first_where(it => it.is_confirmed) is some(week) => "That week is valued as {week.grade}, at your confirmed {format.money(week.price)} a kg. The others have today's list prices."
    :ready(_) if confirmed_week(report) is not none =>
      "If the shrimp are still in the pond, call that harvest off and request a new week."
    :ready(ready) => why_best(ready)
  }
}

fn why_best(ready: Forecast) -> Text {
  (now, best) = (ready.weeks[0], ready.weeks[ready.best])
  worth = "The pond is worth {format.whole_money(now.value)} today"
  if ready.best == 0 {
    return "{worth}. No later week pays for its feed and losses."
  }

  later = "{format.whole_money(best.value)} then, after {format.whole_money(best.feed)} of feed"
  if best.projection.grade == now.projection.grade { return "{worth} and {later}." }
  "{worth} and {later}, as the shrimp move up from {now.projection.grade} to {best.projection.grade}."
}

// What to add if the headline is for a best week that's close to the edge.
pub fn safer_choice(report: PondReport) -> Text? {
  :ready(ready) = report.outlook else return none
  if confirmed_week(report) is not none or ready.weeks[ready.best].edge is none { return none }
  position =
    ready.best_unmarked else return "That's close to the edge, and there's no week that isn't."
  safer = ready.weeks[position]
  name = if position == 0 { "this week" } else { format.day(safer.projection.week) }
  "That's close to the edge. The best week that isn't is {name}, at {format.whole_money(safer.value)}."
}
