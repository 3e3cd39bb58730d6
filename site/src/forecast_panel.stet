// The top of a pond's screen, which says when to harvest.
import icons { Icon }
import ../../src/forecast { Forecast }
import ../../src/reports { PondReport }
import ./advice
import ./ask_dialog { AskDialog }
import ./format
import ./insights_view { Cautions, KeyFigures }
import ./value_chart { ValueChart }
import ./week_table { WeekTable }

pub view ForecastPanel(report: PondReport) {
  if report.outlook is :ready(ready) {
    <Cautions insights={report.insights}/>
    <Choices report={report} ready={ready}/>
    <KeyFigures ready={ready} insights={report.insights}/>
    <div class="card stack">
      <h2>"Week by week"</h2>
      <WeekTable forecast={ready}/>
      <p class="muted footnote">
        "This week is valued today, and later weeks on their Mondays. Feed that's already eaten is left out. The chart's dashed line is today's value."
      </p>
    </div>
  } else {
    <div class="empty no-forecast">
      <Icon name={icons.chart_line}/>
      <h2>{advice.headline(report)}</h2>
      <p>{advice.explanation(report)}</p>
    </div>
  }
}

view Choices(report: PondReport, ready: Forecast) {
  // Until the farmer picks a week, the choice follows the best one.
  var picked: Size? = none
  var is_asking = false
  live may_ask = report.harvest?.standing.status is not some(:waiting | :confirmed)
  live requested =
    ready.weeks.find_where(it => report.harvest?.terms.projection.week == it.projection.week)
  live chosen = if @may_ask { some(@picked else ready.best) } else { @requested }
  live week = ready.weeks[@picked else ready.best]

  <div class="card stack forecast">
    <hgroup>
      <h2>{advice.headline(report)}</h2>
      <p>{advice.explanation(report)}</p>
      if advice.safer_choice(report) is some(safer) { <p class="warning">{safer}</p> }
    </hgroup>
    <p class="muted footnote">
      <strong>"Value after feed, by harvest week."</strong>
      if @may_ask { " Pick a week to request it." }
    </p>
    <ValueChart
      forecast={ready}
      chosen={@chosen}
      may_choose={@may_ask}
      on.choose={@picked = value}
    />
    if @may_ask {
      <div class="row choice">
        <p>
          <strong>"Week of {format.day(@week.projection.week)}: "</strong>
          "about {format.kilos(@week.projection.kilos)} of {@week.projection.grade} at {format.money(@week.price)} a kg"
        </p>
        <button class="primary end" on.click={@is_asking = true}>"Request this harvest"</button>
      </div>
    }
  </div>
  if @is_asking {
    <AskDialog
      pond={report.pond}
      projection={@week.projection}
      edge={@week.edge}
      on.close={@is_asking = false}
    />
  }
}
