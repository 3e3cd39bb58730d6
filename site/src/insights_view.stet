// The figures and cautions that go with a forecast.
import icons { Icon }
import ../../src/forecast { Forecast }
import ../../src/insights { Caution, Insights }
import ./format

table advice_on(caution: Caution) -> Str {
  :old_sample    => "The last sample is over ten days old. A new one would make this surer."
  :close_samples => "The samples are only a few days apart, so the growth is a rough guess."
  :no_growth     => "The samples show no growth, so the forecast assumes none."
  :fast_growth   => "That's unusually fast growth. Check the samples for a slip."
}

pub view Cautions(insights: Insights) {
  for caution in insights.cautions key caution {
    <p class="alert warning"><Icon name={icons.triangle_alert}/>{advice_on(caution)}</p>
  }
}

pub view KeyFigures(ready: Forecast, insights: Insights) {
  <dl class="stats key-figures">
    <div>
      <dt>"Growth"</dt>
      <dd>"{format.grams(ready.weekly_gain)} a week"</dd>
      <dd>
        "From {format.day(ready.growth.earlier.day)} to {format.day(ready.growth.latest.day)}"
      </dd>
    </div>
    <div>
      <dt>"Next grade"</dt>
      if insights.next_grade is some(next) {
        <dd>"Around {format.day(next.day)}"</dd>
        <dd>"{next.grade} pays {format.money(next.price)} a kg"</dd>
      } else {
        <dd>"Not in sight"</dd>
        <dd>"They stay in {ready.weeks[0].projection.grade}"</dd>
      }
    </div>
    if insights.break_even_loss is some(loss) {
      <div>
        <dt>"Break-even losses"</dt>
        <dd>"{format.percent(loss)} a week"</dd>
        <dd>
          "Lose that many, and today beats {format.day(ready.weeks[ready.best].projection.week)}"
        </dd>
      </div>
    }
  </dl>
}
