// A farmer's first screen, with a card for each pond.
import icons { Icon }
import locale
import ../../src/ponds { PondReport }
import ./advice
import ./layout { Shell }
import ./pond_forms { NewPondDialog }

view FarmScreen() at "/ponds" in Shell {
  live farm = await Server.ponds.list()
  var is_adding = false

  <title>"Your ponds"</title>
  <header>
    <hgroup><h1>"Your ponds"</h1><p>{locale.date(@farm.today, :full)}</p></hgroup>
    <button class="primary" on.click={@is_adding = true}>
      <Icon name={icons.plus}/>"Add a pond"
    </button>
  </header>
  if @farm.reports.is_empty() {
    <div class="empty">
      <Icon name={icons.waves}/>
      <p>"Add your first pond. Once it has two sample weights, you'll see what it's worth."</p>
    </div>
  }
  <ul class="pond-cards">
    for report in @farm.reports key report.pond.id { <PondCard report={report}/> }
  </ul>
  if @is_adding {
    <NewPondDialog today={@farm.today} on.close={@is_adding = false}/>
  }
}

view PondCard(report: PondReport) {
  <li class="card pond-card">
    <h2><a href="/ponds/{report.pond.id}">{report.pond.details.name}</a></h2>
    <p class="verdict">{advice.headline(report.outlook)}</p>
  </li>
}
