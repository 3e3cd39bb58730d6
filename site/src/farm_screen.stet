// A farmer's first screen, with a card for each pond.
import icons { Icon }
import locale
import ../../src/ponds
import ../../src/reports { PondReport }
import ./advice
import ./format
import ./layout { Shell }
import ./pond_forms { NewPondDialog }
import ./status { StatusBadge }
import ./value_chart { Sparkline }

view FarmScreen() at "/ponds" in Shell {
  live farm = await Server.ponds.list()
  var is_adding = false

  <title>"Your ponds"</title>
  <header>
    <hgroup><h1>"Your ponds"</h1><p>{locale.date(@farm.today, :full)}</p></hgroup>
    <button class="primary" on.click={@is_adding = true}>
      <Icon name={icons.plus}/>"Add a pond"
    </button>
  </header>
  if @farm.reports.is_empty() {
    <div class="empty">
      <Icon name={icons.waves}/>
      <p>"Add your first pond. Once it has two sample weights, you'll see what it's worth."</p>
    </div>
  }
  <ul class="pond-cards">
    for report in @farm.reports key report.pond.id { <PondCard report={report}/> }
  </ul>
  if @is_adding {
    <NewPondDialog today={@farm.today} on.close={@is_adding = false}/>
  }
}

view PondCard(report: PondReport) {
  <li class="card pond-card">
    <div class="panel-top">
      <h2><a href="/ponds/{report.pond.id}">{report.pond.details.name}</a></h2>
      if report.harvest?.standing.status is some(status) and status is not :withdrawn {
        <StatusBadge status={status}/>
      }
    </div>
    if report.outlook is :ready(ready) {
      now = ready.weeks[0]
      <div>
        <p class="figure">{format.whole_money(now.value)}</p>
        <p class="muted">
          "Today: {format.kilos(now.projection.kilos)} at {format.grams(now.projection.size)}, grade {now.grade}"
        </p>
      </div>
      <Sparkline forecast={ready}/>
    } else {
      <p class="muted">{advice.explanation(report)}</p>
    }
    <p class="verdict">{advice.headline(report)}</p>
    if advice.safer_choice(report) is some(safer) { <small class="warning">{safer}</small> }
  </li>
}
