// A forecast in a farmer's words.
import ../../src/forecast { Forecast, Outlook }
import ./format

// What to do next, in a few words.
pub fn headline(outlook: Outlook) -> Text {
  match outlook {
    :too_few_samples => "A forecast needs two samples"
    :samples_too_old => "A forecast needs a new sample"
    :no_prices => "Waiting for the price list"
    :ready(ready) => best_week(ready)
  }
}

fn best_week(ready: Forecast) -> Text {
  best = ready.weeks[ready.best]
  gain = format.whole_money(best.value - ready.weeks[0].value)
  match ready.best {
    0 => "Harvest this week"
    1 => "Wait until next week for {gain} more"
    else => "Wait until {format.day(best.projection.week)} for {gain} more"
  }
}
