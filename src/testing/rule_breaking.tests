// For the tests that break each rule of the store on purpose. The mutations never do, so nothing
// else would notice if a rule were weakened or removed.
import server/private_rows { Private }
import server/saved_state
import ../../share/crop { CropNumber, PondName }
import ../../share/grades { three_grades }
import ../../share/statement { all_medium }
import ../../share/units { Price }
import ../forecast { Facts }
import ../request { Request, Status, Step, Terms }
import ../roles { Role }
import ../rules/lookups { inside }
import ../state { EarlierCrop, Pond, PriceList, State }
import ./values { facts_with, forecast_of, march }

pub const north: (Text, Text) = ("ann", "north")
pub const monday_morning: Moment = march(1).start_of_day() + 9h

// Ann's request is for the week of March 1. These are when that begins and ends somewhere on Earth.
pub const first_begins: Moment = march(0).start_of_day() + 10h
pub const first_ends: Moment = march(7).start_of_day() + 10h
pub const last_ends: Moment = march(8).start_of_day() + 12h

// ## Rows

pub fn price_list() -> PriceList {
  PriceList { ladder: three_grades(), posted_at: Moment.epoch() }
}

pub fn pond_of(farm_id: Str, name: PondName = "North") -> Private<Pond> {
  facts = facts_with()
  Private(farm_id, Pond { name, estimates: facts.estimates, samples: facts.samples })
}

pub fn first_crop() -> EarlierCrop {
  Facts { estimates, samples, .. } = facts_with()
  EarlierCrop { crop: 1, estimates, samples, replaced_on: march(1) }
}

// Ann's pond with this crop, and this many of the first crop's samples. A later crop has replaced
// the first.
pub fn pond_with(crop: CropNumber, sample_count: Size) -> Pond {
  Facts { estimates, samples, .. } = facts_with()
  earlier = if crop > 1 { some(first_crop()) } else { none }
  Pond { name: "North", estimates, crop, samples: samples[..sample_count], earlier }
}

pub fn stocked(crop: CropNumber, sample_count: Size) -> Private<Pond> {
  Private("ann", pond_with(crop, sample_count))
}

pub fn step_of(by: Str, status: Status) -> Step {
  Step {
    status,
    by,
    by_id: by,
    at: monday_morning,
    statement: if status.has_weight { some(all_medium(1_650)) } else { none },
  }
}

pub fn request_of(
  farm_id: Str,
  status: Status,
  price: Price = 5,
  week: Size = 0,
) -> Private<Request> {
  forecast = forecast_of(facts_with())
  projection = forecast.weeks[week].projection
  terms = Terms {
    farm_email: "",
    pond_name: "North",
    projection,
    last_sample: forecast.growth.latest,
  }

  confirmed = if status.has_price { some(three_grades(medium: price)) } else { none }
  Private(farm_id, Request {
    pond_id: "north",
    crop: 1,
    terms,
    status,
    confirmed,
    history: [step_of(farm_id, status)],
  })
}

pub fn opened(stored: Private<Request>) -> Request { inside(stored) else panic("it has a row") }

pub fn with_history(stored: Private<Request>, history: List<Step>) -> Private<Request> {
  Private(stored.owner, Request { ..opened(stored), history })
}

// ## Changes

// Ann has one pond, and one request with this status.
pub fn sample_state(status: Status) -> State {
  var sample = State {}
  for user_id in ["ann", "bo", "bea"] { sample.names.insert(user_id, user_id) }
  sample.price_lists.insert(1, price_list())
  sample.ponds.insert(("ann", "north"), pond_of("ann"))
  sample.requests.insert("first", request_of("ann", status))
  sample
}

// Returns the name of the rule that refuses this edit, or none. Bea is a buyer, and the rest farm.
pub fn broken_rule(
  user_id: Str,
  status: Status = :waiting,
  at: Moment = monday_morning,
  make_edit: fn(edit State),
) -> Text? {
  broken_from(sample_state(status), user_id, at, make_edit)
}

pub fn broken_from(before: State, user_id: Str, at: Moment, make_edit: fn(edit State)) -> Text? {
  role: Role = if user_id == "bea" { :buyer } else { :farmer }
  var after = copy before, tx = saved_state.fake_tx(user_id, at, role.rank())
  make_edit(edit after)
  saved_state.run_rules(before, after, edit tx)
  tx.broken_rule.map(rule => Text(rule.text()))
}

// Saves Ann's first request as expired.
pub fn expire(edit db: State) {
  db.requests.put("first", Private("ann", Request {
    ..opened(request_of("ann", :waiting)),
    status: :expired,
  }))
}
