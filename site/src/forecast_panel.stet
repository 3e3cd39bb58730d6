// The top of a pond's screen, which says when to harvest.
import icons { Icon }
import ../../src/forecast { Forecast }
import ../../src/ponds { PondReport }
import ./advice
import ./insights_view { Cautions, KeyFigures }
import ./value_chart { ValueChart }
import ./week_table { WeekTable }

pub view ForecastPanel(report: PondReport) {
  if report.outlook is :ready(ready) {
    <Cautions insights={report.insights}/>
    <Choices report={report} ready={ready}/>
    <KeyFigures ready={ready} insights={report.insights}/>
    <WeekTable forecast={ready}/>
    <p class="muted footnote">
      "This week is valued today, and later weeks on their Mondays. Feed that's already eaten is left out. The dashed line is today's value."
    </p>
  } else {
    <div class="empty no-forecast">
      <Icon name={icons.chart_line}/>
      <h2>{advice.headline(report.outlook)}</h2>
      <p>{advice.explanation(report)}</p>
    </div>
  }
}

view Choices(report: PondReport, ready: Forecast) {
  // Until the farmer picks a week, the choice follows the best one.
  var picked: Size? = none
  live chosen = @picked else ready.best

  <div class="card stack forecast">
    <hgroup>
      <h2>{advice.headline(report.outlook)}</h2>
      <p>{advice.explanation(report)}</p>
    </hgroup>
    <ValueChart forecast={ready} chosen={@chosen} on.choose={@picked = value}/>
  </div>
}
