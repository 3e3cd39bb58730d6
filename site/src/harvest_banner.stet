// Tells a farmer, above the forecast, where their latest request for a pond stands.
import ../../src/harvests { Harvest }
import ./format
import ./harvest_actions { HarvestActions }
import ./status { StatusBadge }

pub view HarvestBanner(harvest: Harvest) {
  // A farmer who has withdrawn doesn't need telling.
  if harvest.standing.status is :withdrawn { return }

  <div class="card harvest-banner status-{harvest.standing.status.name}">
    <div>
      <StatusBadge status={harvest.standing.status}/>
      <p>{summary(harvest)}</p>
    </div>
    <div class="row">
      <a href="/harvests/{harvest.standing.id}">"Details"</a><HarvestActions harvest={harvest}/>
    </div>
  </div>
}

fn summary(harvest: Harvest) -> Text {
  projection = harvest.terms.projection
  "You asked to harvest about {format.kilos(projection.kilos)} in the week of {format.day(projection.week)}."
}
