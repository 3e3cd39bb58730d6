// Sets up prices, ponds and requests, by the calls that the page would make.
import calls { Edit, ExportCall, Seen }
import server/scenarios { TestClient }
import ../../share/crop { Headcount, Sample }
import ../../share/grades { Grade, three_grades }
import ../../share/units { Price }
import ../deals
import ../forecast { Projection }
import ../harvests { Harvest, Standing }
import ../ponds { Details, OwnPond, PondReport }
import ../prices { Sheet }
import ../samples
import ./accounts { joined, signed_in }
import ./values { details_for, facts_with, new_crop }

// ## Prices

pub fn posting(buyer: TestClient, grades: List<Grade>) -> ExportCall<Sheet> {
  Server.prices.post(Edit.of(buyer.send(Server.prices.to_edit()), Sheet { grades }))
}

// Posts Small, Medium and Large, which start at 0, 15 and 20 g.
pub fn post_prices(buyer: TestClient, medium: Price = 5, large: Price = 6.5) {
  var sheet = Sheet { grades: three_grades().grades }
  sheet.grades[1].price = medium
  sheet.grades[2].price = large
  _ = buyer.send(Server.prices.post(Edit.of(buyer.send(Server.prices.to_edit()), sheet)))
}

// ## Ponds

// Adds the pond of `facts_with`, whose shrimp weighed 15.5 g last week and weigh 17 g today.
pub fn add_sampled_pond(farm: TestClient, details: Details = details_for("North")) -> Text {
  id = farm.send(Server.ponds.add(details))
  for each_sample in facts_with().samples { add_sample(farm, id, each_sample) }
  id
}

pub fn own_pond(farm: TestClient, id: Str) -> OwnPond { farm.send(Server.ponds.one(id)).pond }

// Adds a sample to the crop that's in the pond now.
pub fn add_sample(farm: TestClient, id: Str, taken: Sample) {
  farm.send(Server.samples.add(id, Seen.of(own_pond(farm, id).crop), taken))
}

// A buyer who has posted prices, and Ann with the pond North.
pub data Cast { buyer: TestClient, ann: TestClient, pond_id: Text }

pub fn cast() -> Cast {
  (buyer, ann) = (signed_in("admin"), joined("ann"))
  post_prices(buyer)
  pond_id = add_sampled_pond(ann)
  Cast { buyer, ann, pond_id }
}

pub fn report(scene: Cast) -> PondReport { scene.ann.send(Server.ponds.one(scene.pond_id)) }

pub fn restocking(scene: Cast, alive: Headcount = 200_000) -> ExportCall<()> {
  Server.ponds.restock(Seen.of(report(scene).pond), new_crop(alive))
}

// The undo that the pond's screen offers now.
pub fn undoing(scene: Cast) -> ExportCall<()> {
  shown = report(scene)
  Server.ponds.undo_restock(Seen.of(shown.pond), Seen.of(shown.undo else panic("it isn't offered")))
}

// Starts a new crop in North, with the first one's estimates and samples.
pub fn retype_crop(scene: Cast) {
  first = report(scene).pond
  scene.ann.send(Server.ponds.restock(Seen.of(first), first.details))
  for it in first.samples { add_sample(scene.ann, scene.pond_id, it) }
}

// ## Requests

pub fn projection_of(farm: TestClient, pond_id: Str, weeks_ahead: Size) -> Projection {
  :ready(ready) = farm.send(Server.ponds.one(pond_id)).outlook else panic("there's no forecast")
  ready.weeks[weeks_ahead].projection
}

pub fn asking(farm: TestClient, pond_id: Str, weeks_ahead: Size) -> ExportCall<Text> {
  Server.deals.ask(pond_id, Seen.of(projection_of(farm, pond_id, weeks_ahead)), "")
}

pub fn Cast.latest(self) -> Harvest {
  @ann.send(Server.ponds.one(@pond_id)).harvest else panic("nothing was requested")
}

pub fn Cast.seen(self) -> Seen<Standing> { Seen.of(@latest().standing) }

// Has Ann ask for a week, and returns the request's id.
pub fn Cast.ask(self, weeks_ahead: Size) -> Text { @ann.send(asking(@ann, @pond_id, weeks_ahead)) }

// Confirms one price for all three grades of the first list.
pub fn confirming(seen: Seen<Standing>, price: Price) -> ExportCall<()> {
  Server.deals.confirm(seen, 1, [price, price, price], "")
}

// Has Ann ask for March 15 and the buyer confirm $4.00, $5.20 and $6.40, and returns the id.
pub fn Cast.make_the_deal(self) -> Text {
  id = @ask(2)
  @buyer.send(Server.deals.confirm(@seen(), 1, [4, 5.2, 6.4], ""))
  id
}

// Has Ann ask for a week and the buyer confirm $6.40 for every grade, and returns the request's id.
pub fn Cast.agree(self, weeks_ahead: Size) -> Text {
  id = @ask(weeks_ahead)
  @buyer.send(confirming(@seen(), 6.4))
  id
}
