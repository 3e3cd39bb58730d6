// A farmer's first screen, with a card for each pond.
import icons { Icon }
import locale
import ../../src/ponds { PondReport }
import ./advice
import ./layout { Shell }
import ./pond_forms { NewPondDialog }

view FarmScreen() at "/ponds" in Shell {
  live farm = await Server.ponds.list()
  var is_adding = false

  <title>"Your ponds"</title>
  <header>
    <hgroup><h1>"Your ponds"</h1><p>{locale.date(@farm.today, :full)}</p></hgroup>
    <button class="primary" on.click={@is_adding = true}>
      <Icon name={icons.plus}/>"Add a pond"
    </button>
  </header>
  if @farm.ponds.is_empty() {
    <div class="empty">
      <Icon name={icons.waves}/>
      <p>"Add your first pond. Once it has two sample weights, you'll see what it's worth."</p>
    </div>
  }
  <ul class="pond-cards">
    for pond in @farm.ponds { <PondCard pond={pond}/> }
  </ul>
  if @is_adding {
    <NewPondDialog today={@farm.today} on.close={@is_adding = false}/>
  }
}

view PondCard(pond: PondReport) {
  <li class="card pond-card">
    <h2>{pond.details.name}</h2>
    <p class="verdict">{advice.headline(pond.outlook)}</p>
  </li>
}
