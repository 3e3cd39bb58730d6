// Sets up prices, ponds and requests, by the calls that the page would make. A helper whose name
// ends in "ing" only builds a call, for the test to send.
import calls { Edit, ExportCall, Seen }
import extra/data_table { Query }
import server/scenarios { TestClient }
import ../../share/crop { Headcount, Sample }
import ../../share/grades { Ladder, three_grades }
import ../../share/statement { all_medium }
import ../../share/units { Kilos, Price }
import ../deals
import ../forecast { Projection }
import ../harvests { Harvest, Standing }
import ../ponds { Details, OwnPond }
import ../prices { Sheet }
import ../reports { PondReport }
import ../request { Status }
import ../samples
import ./accounts { joined, signed_in }
import ./values { details_for, facts_with, new_crop }

// ## Prices

pub fn posting(buyer: TestClient, ladder: Ladder) -> ExportCall<Sheet> {
  Server.prices.post(Edit.of(buyer.send(Server.prices.to_edit()), Sheet { grades: ladder.grades }))
}

pub fn post_prices(buyer: TestClient, ladder: Ladder = three_grades()) {
  _ = buyer.send(posting(buyer, ladder))
}

// ## Ponds

// Adds the pond of `facts_with`, whose shrimp weighed 15.5 g last week and weigh 17 g today.
pub fn add_sampled_pond(farm: TestClient, details: Details = details_for("North")) -> Text {
  id = farm.send(Server.ponds.add(details))
  for each_sample in facts_with().samples { add_sample(farm, id, each_sample) }
  id
}

pub fn own_pond(farm: TestClient, id: Str) -> OwnPond { farm.send(Server.ponds.one(id)).pond }

// Adds a sample to the crop that's in the pond now.
pub fn add_sample(farm: TestClient, id: Str, taken: Sample) {
  farm.send(Server.samples.add(id, Seen.of(own_pond(farm, id).crop), taken))
}

// A buyer, a farmer and one of that farmer's ponds.
pub data Cast { buyer: TestClient, farmer: TestClient, pond_id: Text }

// Gives the farmer a sampled pond with this name.
pub fn Cast.new(buyer: TestClient, farmer: TestClient, pond_name: Str) -> Cast {
  Cast { buyer, farmer, pond_id: add_sampled_pond(farmer, details_for(pond_name)) }
}

// Where most scenes begin: the admin has posted prices, and Ann has the pond North.
pub fn cast() -> Cast {
  (buyer, ann) = (signed_in("admin"), joined("ann"))
  post_prices(buyer)
  Cast(buyer, ann, "North")
}

// The cast for another pond, which is the same farmer's unless one is given.
pub fn Cast.with_pond(self, name: Str, farmer: TestClient? = none) -> Cast {
  Cast(@buyer, farmer else @farmer, name)
}

pub fn Cast.report(self) -> PondReport { @farmer.send(Server.ponds.one(@pond_id)) }

pub fn Cast.restocking(self, alive: Headcount = 200_000) -> ExportCall<()> {
  Server.ponds.restock(Seen.of(@report().pond), new_crop(alive))
}

// The undo that the pond's screen offers now.
pub fn Cast.undoing(self) -> ExportCall<()> {
  shown = @report()
  Server.ponds.undo_restock(Seen.of(shown.pond), Seen.of(shown.undo else panic("it isn't offered")))
}

// Starts a new crop, with the last one's name, estimates and samples.
pub fn Cast.retype_crop(self) {
  last = @report().pond
  @farmer.send(Server.ponds.restock(Seen.of(last), last.details))
  for it in last.samples { add_sample(@farmer, @pond_id, it) }
}

// ## Requests

pub fn projection_of(farm: TestClient, pond_id: Str, weeks_ahead: Size) -> Projection {
  :ready(ready) = farm.send(Server.ponds.one(pond_id)).outlook else panic("there's no forecast")
  ready.weeks[weeks_ahead].projection
}

pub fn asking(farm: TestClient, pond_id: Str, weeks_ahead: Size) -> ExportCall<Text> {
  Server.deals.ask(pond_id, Seen.of(projection_of(farm, pond_id, weeks_ahead)), "")
}

// Confirms one price for all three grades of the first list.
pub fn confirming(seen: Seen<Standing>, price: Price) -> ExportCall<()> {
  Server.deals.confirm(seen, 1, [price, price, price], "")
}

// The request that the pond's screen shows.
pub fn Cast.latest(self) -> Harvest { @report().harvest else panic("nothing was requested") }

pub fn Cast.seen(self) -> Seen<Standing> { Seen.of(@latest().standing) }

// This and the next three each make a request, and return its id.
pub fn Cast.ask(self, weeks_ahead: Size) -> Text {
  @farmer.send(asking(@farmer, @pond_id, weeks_ahead))
}

// The buyer confirms $6.40 for every grade.
pub fn Cast.agree_one_price(self, weeks_ahead: Size) -> Text { @take_to(:confirmed, weeks_ahead) }

// The buyer confirms $4.00 for Small, $5.20 for Medium and $6.40 for Large.
pub fn Cast.agree_graded_prices(self, weeks_ahead: Size) -> Text {
  @take_to(:confirmed, weeks_ahead, prices: [4, 5.2, 6.4])
}

pub const list_prices: List<Price> = [4, 5, 6.5]

// Takes the fewest steps that lead to this status. Any weight is all Medium.
pub fn Cast.take_to(
  self,
  status: Status,
  weeks_ahead: Size = 0,
  prices: List<Price> = [6.4, 6.4, 6.4],
  kilos: Kilos = 1_650,
) -> Text {
  id = @ask(weeks_ahead)
  if status.has_price { @buyer.send(Server.deals.confirm(@seen(), 1, prices, "")) }
  if status.has_weight { @buyer.send(Server.deals.weigh(@seen(), all_medium(kilos))) }
  match status {
    :waiting | :confirmed | :awaiting => {}
    :disputed => @farmer.send(Server.deals.dispute(@seen(), "Too light"))
    :accepted => @farmer.send(Server.deals.accept(@seen()))
    :declined => @buyer.send(Server.deals.decline(@seen(), "Full"))
    :withdrawn => @farmer.send(Server.deals.withdraw(@seen()))
    :canceled => @farmer.send(Server.deals.call_off(@seen(), "Molting"))
    :expired => panic("no step expires a request, so wait for its week to end")
  }

  id
}

// Makes these requests, in this order:
//
//   ann  Pond 10  Mar 15  Large   1,920 kg  $1.00  $1,920  confirmed
//   Bo   Pond 9   Mar 1   Medium  1,700 kg  $3.00  $5,100  confirmed
//   ann  Pond 11  Mar 22  Large   2,023 kg                 waiting
pub fn three_requests() -> Cast {
  scene = cast()
  _ = scene.with_pond("Pond 10").take_to(:confirmed, weeks_ahead: 2, prices: [1, 1, 1])
  _ = scene.with_pond("Pond 9", farmer: joined("Bo")).take_to(:confirmed, prices: [3, 3, 3])
  _ = scene.with_pond("Pond 11").ask(3)
  scene
}

// The numbers of the ponds on the buyer's Open tab, as in "11 9 10".
pub fn Cast.pond_numbers(self, query: Query) -> Text {
  listed = @buyer.send(Server.harvests.list(:open, query))
  listed.rows.map(it => it.terms.pond_name.replace("Pond ", "")).join(" ")
}
