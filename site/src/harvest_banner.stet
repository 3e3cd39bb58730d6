// Tells a farmer, above the forecast, where their latest request for a pond stands.
import ../../src/harvests { Harvest }
import ./format
import ./harvest_actions { HarvestActions }
import ./status { StatusBadge }

pub view HarvestBanner(harvest: Harvest) {
  // A farmer who has withdrawn doesn't need telling.
  if harvest.standing.status is :withdrawn { return }

  <div class="card harvest-banner status-{harvest.standing.status.name}">
    <div>
      <StatusBadge status={harvest.standing.status}/>
      <p>{summary(harvest)}</p>
      if harvest.history.last() is some(step) and not step.note.is_blank() {
        <p class="muted">"{step.by}: “{step.note}”"</p>
      }
    </div>
    <div class="row">
      <a href="/harvests/{harvest.standing.id}">"Details"</a><HarvestActions harvest={harvest}/>
    </div>
  </div>
}

fn summary(harvest: Harvest) -> Text {
  projection = harvest.terms.projection
  week = "the week of {format.day(projection.week)}"
  match harvest.standing.status {
    :confirmed => "The buyer will pay for each grade that lands in {week} at its confirmed price, whatever happens to the price list."
    :awaiting =>
      "The buyer recorded {weight_and_total(harvest)}. It isn't final until you accept it."
    :disputed => "You disputed {weight_and_total(harvest)}. The buyer can record the weight again, or you can still accept this one."
    :accepted => "You delivered {weight_and_total(harvest)}."
    :canceled => "The harvest in {week} was called off. You can ask for another."
    :declined => "The buyer declined {week}. You can ask for another."
    :expired => "There was no answer before {week} ended. You can ask again."
    else => "You asked to harvest about {format.kilos(projection.kilos)} in {week}."
  }
}

fn weight_and_total(harvest: Harvest) -> Text {
  total = format.money(harvest.total else panic("a weighed harvest has a total"))
  price = format.money(harvest.price else panic("a weighed harvest has a price"))
  rejected = harvest.standing.statement?.rejected else 0
  unpaid = if rejected > 0 { ", less {format.kilos(rejected)} rejected," } else { "" }
  "{format.kilos(harvest.kilos)}{unpaid} for {total}, an average of {price} a kg"
}
