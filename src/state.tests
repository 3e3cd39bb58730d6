// These tests break each rule in `State.rules` on purpose. The mutations never do, so nothing else
// would notice if a rule were weakened or removed.
import ../share/grades { Grade, three_grades }
import ../share/statement { Statement, all_medium }
import ../share/units { Price }
import ./forecast { Facts }
import ./request { Status, Step, Terms }
import ./testing/values { facts_with, forecast_of, march }

const north: (Text, Text) = ("ann", "north")
const monday_morning: Moment = march(1).start_of_day() + 9h

fn price_list() -> PriceList {
  PriceList { ladder: three_grades(), posted_at: Moment.epoch() }
}

fn pond_of(farm_id: Str, name: PondName = "North") -> Private<Pond> {
  facts = facts_with()
  Private(farm_id, Pond { name, estimates: facts.estimates, samples: facts.samples })
}

fn step_of(by: Str, status: Status) -> Step {
  Step {
    status,
    by,
    by_id: by,
    at: monday_morning,
    statement: if status.has_weight { some(all_medium(1_650)) } else { none },
  }
}

fn request_of(farm_id: Str, status: Status, price: Price = 5, week: Size = 0) -> Private<Request> {
  forecast = forecast_of(facts_with())
  projection = forecast.weeks[week].projection
  terms = Terms {
    farm_email: "",
    pond_name: "North",
    projection,
    last_sample: forecast.growth.latest,
  }

  confirmed = if status.has_price { some(three_grades(medium: price)) } else { none }
  Private(farm_id, Request {
    pond_id: "north",
    crop: 1,
    terms,
    status,
    confirmed,
    history: [step_of(farm_id, status)],
  })
}

fn opened(stored: Private<Request>) -> Request { inside(stored) else panic("it has a row") }

fn with_history(stored: Private<Request>, history: List<Step>) -> Private<Request> {
  Private(stored.owner, Request { ..opened(stored), history })
}

// Ann has one pond, and one request with this status.
fn sample_state(status: Status) -> State {
  var sample = State {}
  for user_id in ["ann", "bo", "bea"] { sample.names.insert(user_id, user_id) }
  sample.price_lists.insert(1, price_list())
  sample.ponds.insert(("ann", "north"), pond_of("ann"))
  sample.requests.insert("first", request_of("ann", status))
  sample
}

// Returns the name of the rule that refuses this edit, or none. Bea is a buyer, and the rest farm.
fn broken_rule(
  user_id: Str,
  status: Status = :waiting,
  at: Moment = monday_morning,
  make_edit: fn(edit State),
) -> Text? {
  broken_from(sample_state(status), user_id, at, make_edit)
}

fn broken_from(before: State, user_id: Str, at: Moment, make_edit: fn(edit State)) -> Text? {
  role: Role = if user_id == "bea" { :buyer } else { :farmer }
  var after = copy before, tx = saved_state.fake_tx(user_id, at, role.rank())
  make_edit(edit after)
  saved_state.run_rules(before, after, edit tx)
  tx.broken_rule.map(rule => Text(rule.text()))
}

test "only a buyer can set someone else's name" {
  expect broken_rule(each("ann", "bea"), db => db.names.put("ann", "Ann")) is none
  expect broken_rule("bo", db => db.names.put("ann", "Ann"))
    == "only a buyer can set someone else's name"
}

test "only a buyer posts prices" {
  expect broken_rule("bea", db => db.price_lists.put(2, price_list())) is none
  expect broken_rule("ann", db => db.price_lists.put(2, price_list()))
    == "only a buyer posts prices"
}

test "a posted price list is never rewritten" {
  rule = "a posted price list is never rewritten"
  backdated = PriceList { ..price_list(), posted_at: Moment.epoch() + 1h }
  expect broken_rule("bea", db => db.price_lists.put(1, backdated)) == rule
  expect broken_rule("bea", db => db.price_lists.remove(1)) == rule
}

test "a new price list takes the next number" {
  expect broken_rule("bea", db => db.price_lists.put(each(0, 3), price_list()))
    == "a new price list takes the next number"
}

test "only its farmer changes a pond" {
  rule = "only its farmer changes a pond"
  other = each("bo", "bea")
  expect broken_rule("ann", db => db.ponds.put(north, pond_of("ann", "Renamed"))) is none
  expect broken_rule(other, db => db.ponds.put(north, pond_of("ann", "Renamed"))) == rule
  expect broken_rule(other, db => db.ponds.put(north, pond_of(other))) == rule
  expect broken_rule(other, db => db.ponds.remove(north)) == rule
  expect broken_rule("ann", db => db.ponds.put(north, pond_of(other))) == rule
}

// The rule that's broken if this user replaces Ann's request, and adds that step to its history.
fn broken_by(
  user_id: Str,
  status: Status,
  replacement: Private<Request>,
  at: Moment = monday_morning,
) -> Text? {
  step = Step { ..step_of(user_id, opened(replacement).status), at }
  history: List<Step> = [step_of("ann", status), step]
  broken_rule(
    user_id,
    status,
    at,
    db => db.requests.put("first", with_history(replacement, history)),
  )
}

test "confirmed grades and prices never change" {
  rule = "confirmed grades and prices never change"
  later: Status = each(:confirmed, :awaiting, :canceled)
  at = march(8).start_of_day()  // A buyer may call it off once its week has ended.
  expect broken_by("bea", :confirmed, request_of("ann", later), at) is none
  expect broken_by("bea", :confirmed, request_of("ann", later, price: 4.99)) == rule
  expect broken_by("bea", :confirmed, request_of("ann", :declined)) == rule
  expect broken_rule("bea", later, db => db.requests.remove("first")) == rule
}

test "nor does a confirmed grade's name or size, and none is added or dropped" {
  [small, medium, large] = three_grades().grades else panic("there are three")
  alterations: List<List<Grade>> = [
    [small, medium, Grade { ..large, name: "Jumbo" }],
    [small, medium, Grade { ..large, from: 21 }],
    [small, medium],
    [small, medium, large, Grade { id: 4, name: "Jumbo", from: 30, price: 8 }],
  ]
  for altered in alterations {
    changed = Request {
      ..opened(request_of("ann", :awaiting)),
      confirmed: Ladder { grades: altered },
    }

    expect broken_by("bea", :confirmed, Private("ann", changed))
      == "confirmed grades and prices never change"
  }
}

test "what was asked for is never changed or erased" {
  rule = "what was asked for is never changed or erased"
  expect broken_by("bea", :waiting, request_of("ann", :confirmed, week: 1)) == rule
  expect broken_by("bo", :waiting, request_of("bo", :waiting)) == rule
  expect broken_rule("ann", db => db.requests.remove("first")) == rule
}

test "a request's steps come in order" {
  rule = "a request's steps come in order"
  expect broken_by("bea", :waiting, request_of("ann", :awaiting)) == rule
  expect broken_by(
    "bea",
    each(:withdrawn, :declined, :expired, :canceled),
    request_of("ann", :confirmed),
  ) == rule
  expect broken_by("ann", each(:awaiting, :disputed), request_of("ann", :canceled)) == rule
  expect broken_rule("bea", :declined, db => db.requests.put("new", request_of("ann", :confirmed)))
    == rule
}

test "only its farmer asks, and only a buyer answers" {
  rule = "only its farmer asks, and only a buyer answers"
  expect broken_by("ann", :waiting, request_of("ann", :withdrawn)) is none
  expect broken_by(each("bo", "bea"), :waiting, request_of("ann", :withdrawn)) == rule
  expect broken_by("bea", :waiting, request_of("ann", :confirmed)) is none
  expect broken_by(each("ann", "bo"), :waiting, request_of("ann", :confirmed)) == rule
  expect not rules.may_set(:waiting, :confirmed, is_own: true, is_buyer: true)
}

test "a request is for a pond with two samples" {
  count = each(0, 1, 2)
  broken = broken_rule("ann", :declined, db => {
    Facts { estimates, samples, .. } = facts_with()
    db.ponds.put(("ann", "north"), Private("ann", Pond {
      name: "North",
      estimates,
      samples: samples[..count],
    }))

    db.requests.put("new", request_of("ann", :waiting))
  })

  if count == 2 {
    expect broken is none
  } else {
    expect broken == "a request is for a pond with two samples"
  }
}

// The rule that's broken if Bea gives Ann's request this history.
fn broken_history(status: Status, later: Status, history: List<Step>) -> Text? {
  replacement = with_history(request_of("ann", later), history)
  broken_rule("bea", status, db => db.requests.put("first", replacement))
}

test "a request's history is never rewritten" {
  rule = "a request's history is never rewritten"
  (weighed, corrected) =
    (step_of("ann", :awaiting), Step { ..step_of("bea", :awaiting), statement: all_medium(9) })
  expect broken_history(:awaiting, :awaiting, [weighed, corrected]) is none
  expect broken_history(:awaiting, :awaiting, []) == rule
  expect broken_history(:awaiting, :awaiting, [corrected]) == rule
  expect broken_history(:awaiting, :awaiting, [corrected, weighed]) == rule
  altered = each(
    Step { ..weighed, statement: all_medium(9) },
    Step { ..weighed, note: "Spoiled" },
    Step { ..weighed, by: "bo" },
    Step { ..weighed, at: monday_morning - 1h },
  )
  expect broken_history(:awaiting, :awaiting, [altered, corrected]) == rule
}

test "each step is added to the history, with its own status, name, account and time" {
  rule = "each step is added to the history"
  (asked, confirmed) = (step_of("ann", :waiting), step_of("bea", :confirmed))
  expect broken_history(:waiting, :confirmed, [asked, confirmed]) is none
  expect broken_history(:waiting, :confirmed, [asked]) == rule
  expect broken_history(:waiting, :confirmed, [asked, asked, confirmed]) == rule
  untrue = each(
    Step { ..confirmed, status: :declined },
    Step { ..confirmed, by: "ann" },
    Step { ..confirmed, by_id: "ann" },
    Step { ..confirmed, by_id: none },
    Step { ..confirmed, at: monday_morning - 1h },
    Step { ..confirmed, statement: all_medium(1_650) },
  )
  expect broken_history(:waiting, :confirmed, [asked, untrue]) == rule
}

test "only a buyer can change what a delivery weighed, and never to nothing" {
  all_rejected = Statement { graded: [0, 0, 0], rejected: 30, reason: "Soft" }
  unweighed = Step {
    ..step_of("bea", :awaiting),
    statement: each(none, some(all_medium(0)), some(all_rejected)),
  }

  expect broken_history(:awaiting, :awaiting, [step_of("ann", :awaiting), unweighed])
    == "each step is added to the history"
  expect broken_by(each("ann", "bo"), :awaiting, request_of("ann", :awaiting))
    == "only its farmer asks, and only a buyer answers"
}

test "no statement's lines add up to more than 20,000,000 kg" {
  corrected = Step {
    ..step_of("bea", :awaiting),
    statement: Statement { graded: [1, 0, 20_000_000] },
  }

  expect broken_history(:awaiting, :awaiting, [step_of("ann", :awaiting), corrected])
    == "each step is added to the history"
}

test "only its farm settles or undoes a weight" {
  answered = request_of("ann", each(:confirmed, :disputed, :accepted))
  expect broken_by("ann", :awaiting, answered) is none
  expect broken_by(each("bo", "bea"), :awaiting, answered)
    == "only its farmer asks, and only a buyer answers"

  // Other rules refuse these first, so this one is also tried by itself.
  weighed = opened(request_of("ann", :awaiting))
  allowed = Status.all.filter(later => {
    rules.leaves_weight_to_farm(weighed, opened(request_of("ann", later)), is_own: false)
  })

  expect allowed == [:awaiting, :disputed]
  expect not rules.leaves_weight_to_farm(
    opened(request_of("ann", :confirmed)),
    opened(request_of("ann", :accepted)),
    is_own: false,
  )
}

test "each kilogram has a confirmed grade or a reason" {
  landed = each(
    Statement { graded: [0, 1_650] },
    Statement { graded: [0, 0, 0, 1_650] },
    Statement { graded: [0, 1_650, 0], rejected: 30, reason: " " },
  )
  corrected = Step { ..step_of("bea", :awaiting), statement: landed }
  expect broken_history(:awaiting, :awaiting, [step_of("ann", :awaiting), corrected])
    == "each kilogram has a confirmed grade or a reason"
}

test "a farm answers the statement that was recorded" {
  other = each(
    all_medium(1_649),
    all_medium(1_651),
    Statement { graded: [0, 1_649, 1] },
    Statement { graded: [0, 1_649, 0], rejected: 1, reason: "Soft" },
  )
  answer = Step { ..step_of("ann", each(:disputed, :accepted)), statement: other }
  answered = with_history(request_of("ann", answer.status), [step_of("ann", :awaiting), answer])
  expect broken_rule("ann", :awaiting, db => db.requests.put("first", answered))
    == "a farm answers the statement that was recorded"
}

test "an accepted statement never changes" {
  expect broken_by("ann", :accepted, request_of("ann", :accepted))
    == "an accepted statement never changes"
  for later in Status.all {
    expect broken_by(each("ann", "bea"), :accepted, request_of("ann", later)) is not none
  }
}

// Ann's request is for the week of March 1. These are when that begins and ends somewhere on Earth.
const first_begins: Moment = march(0).start_of_day() + 10h
const first_ends: Moment = march(7).start_of_day() + 10h
const last_ends: Moment = march(8).start_of_day() + 12h

test "a request isn't answered once its week has ended" {
  (user_id, answer) =
    each(("bea", Status.confirmed), ("bea", Status.declined), ("ann", Status.withdrawn))
  answered = request_of("ann", answer)
  expect broken_by(user_id, :waiting, answered, at: last_ends - 1s) is none
  expect broken_by(user_id, :waiting, answered, at: last_ends + each(0s, 8_760h))
    == "a request isn't answered once its week has ended"
}

test "a buyer can't call a harvest off before its week ends, or weigh it before that begins" {
  rule = "a buyer can't close a confirmed harvest early"
  (canceled, delivered) = (request_of("ann", :canceled), request_of("ann", :awaiting))
  expect broken_by("bea", :confirmed, canceled, at: each(first_begins - 1h, first_ends - 1s))
    == rule
  expect broken_by("bea", :confirmed, canceled, at: first_ends) is none
  expect broken_by("ann", :confirmed, canceled) is none
  expect broken_by("bea", :confirmed, delivered, at: first_begins - 1s) == rule
  expect broken_by("bea", :confirmed, delivered, at: first_begins) is none
}

// Saves Ann's first request as expired.
fn expire(edit db: State) {
  db.requests.put("first", Private("ann", Request {
    ..opened(request_of("ann", :waiting)),
    status: :expired,
  }))
}

test "a request doesn't expire early, or by anyone else's doing" {
  expect broken_rule("ann", at: first_ends, db => expire(edit db)) is none
  expect broken_rule("ann", at: first_ends - 1s, db => expire(edit db))
    == "a request doesn't expire early"
  expect broken_rule(each("bo", "bea"), at: last_ends, db => expire(edit db))
    == "a request doesn't expire early"
  expect broken_by("ann", :waiting, request_of("ann", :expired), at: last_ends)
    == "each step is added to the history"
}

// The rule that's broken if Ann asks for this crop of her pond, when her first request has this
// status.
fn broken_by_asking(
  crop: Int,
  status: Status,
  at: Moment = monday_morning,
  saves_expiry: Bool = false,
) -> Text? {
  history: List<Step> = [Step { ..step_of("ann", :waiting), at }]
  asked = Request { ..opened(request_of("ann", :waiting, week: 1)), crop, history }
  broken_rule("ann", status, at, db => {
    if saves_expiry { expire(edit db) }
    db.requests.put("new", Private("ann", asked))
  })
}

test "a request is for the crop that's in its pond" {
  expect broken_by_asking(each(0, 2), each(:declined, :awaiting))
    == "a request is for the crop that's in its pond"
}

test "a crop that's spoken for isn't requested again" {
  rule = "a crop that's spoken for isn't requested again"
  expect broken_by_asking(1, each(:declined, :withdrawn, :canceled)) is none
  expect broken_by_asking(1, :waiting, at: first_ends, saves_expiry: true) is none
  expect broken_by_asking(1, :waiting, at: first_ends - 1s) == rule
  expect broken_by_asking(1, each(:confirmed, :awaiting, :disputed, :accepted), at: last_ends)
    == rule
}

fn first_crop() -> EarlierCrop {
  Facts { estimates, samples, .. } = facts_with()
  EarlierCrop { crop: 1, estimates, samples, replaced_on: march(1) }
}

// Ann's pond with this crop, and this many of the first crop's samples. A later crop has replaced
// the first.
fn pond_with(crop: Int, sample_count: Size) -> Pond {
  Facts { estimates, samples, .. } = facts_with()
  earlier = if crop > 1 { some(first_crop()) } else { none }
  Pond { name: "North", estimates, crop, samples: samples[..sample_count], earlier }
}

fn stocked(crop: Int, sample_count: Size) -> Private<Pond> {
  Private("ann", pond_with(crop, sample_count))
}

// The rule that's broken if Ann's pond goes from one of these to the other.
fn broken_by_saving(was: Pond, now: Pond) -> Text? {
  var before = sample_state(:declined)
  before.ponds.put(north, Private("ann", was))
  broken_from(before, "ann", monday_morning, db => db.ponds.put(north, Private("ann", now)))
}

test "a new crop has the next number and no samples" {
  rule = "a new crop has the next number and no samples"
  expect broken_rule("ann", :awaiting, db => db.ponds.put(north, stocked(2, 0))) is none
  untrue = each(stocked(2, 1), stocked(2, 2), stocked(0, 0), stocked(3, 0))
  expect broken_rule("ann", :awaiting, db => db.ponds.put(north, untrue)) == rule

  // Nor can the samples go by way of a new pond.
  expect broken_rule("ann", db => db.ponds.put(("ann", "south"), stocked(1, 0))) is none
  expect broken_rule("ann", db => db.ponds.put(("ann", "south"), stocked(1, 2))) == rule
}

test "the crop before a new one is kept as it was" {
  // She starts the second crop, or takes its first sample.
  (was, now) = each((pond_with(1, 2), pond_with(2, 0)), (pond_with(2, 0), pond_with(2, 1)))
  expect broken_by_saving(was, now) is none
  earlier = each(
    none,
    some(EarlierCrop { ..first_crop(), crop: 0 }),
    some(EarlierCrop { ..first_crop(), samples: first_crop().samples[..1] }),
    some(EarlierCrop { ..first_crop(), estimates: facts_with(daily_feed: 99).estimates }),
  )
  expect broken_by_saving(was, Pond { ..now, earlier })
    == "the crop before a new one is kept as it was"
}

// Ann's pond once its second crop has been undone.
fn undone() -> Pond { Pond { ..pond_with(1, 2), last_undone: 2 } }

test "an undo brings back just what was kept" {
  was = Pond { ..pond_with(2, 1), estimates: facts_with(3, 40).estimates }
  expect broken_by_saving(was, undone()) is none
  untrue = each(
    Pond { ..undone(), samples: was.samples },
    Pond { ..undone(), estimates: was.estimates },
    Pond { ..undone(), name: "South" },
  )
  expect broken_by_saving(was, untrue) == "an undo brings back just what was kept"
}

test "an undo never takes away a crop that's waiting, confirmed or weighed" {
  (status, crop) = (each(Status.all), each(1, 2))
  var before = sample_state(status)
  before.ponds.put(north, stocked(2, 2))
  before.requests.put("first", Private("ann", Request {
    ..opened(request_of("ann", status)),
    crop,
  }))

  broken =
    broken_from(before, "ann", monday_morning, db => db.ponds.put(north, Private("ann", undone())))
  match (crop, status) {
    (2, :waiting | :confirmed) => expect broken == "a crop stays in its pond while it's expected"
    (2, :awaiting | :disputed | :accepted) =>
      expect broken == "a crop that has a weight isn't undone"
    else => expect broken is none
  }
}

test "an undo leaves no second step back" {
  was = Pond { ..pond_with(3, 0), earlier: EarlierCrop { ..first_crop(), crop: 2 } }
  now = Pond { ..pond_with(2, 2), earlier: none, last_undone: 3 }
  expect broken_by_saving(was, now) is none
  expect broken_by_saving(now, Pond { ..pond_with(1, 2), last_undone: each(2, 3) })
    == "a new crop has the next number and no samples"
}

test "an undone crop's number isn't used again, or forgotten" {
  expect broken_by_saving(undone(), Pond { ..pond_with(3, 0), last_undone: 2 }) is none
  (was, now) = each(
    (undone(), pond_with(2, 0)),
    (undone(), Pond { ..pond_with(2, 0), earlier: none, last_undone: 2 }),
    (undone(), pond_with(1, 2)),
    (pond_with(2, 0), pond_with(1, 2)),
  )
  expect broken_by_saving(was, now) == "a new crop has the next number and no samples"
}

test "a new pond has no earlier crop" {
  south = Pond { ..pond_with(1, 0), earlier: EarlierCrop { ..first_crop(), crop: 0 } }
  expect broken_rule("ann", db => db.ponds.put(("ann", "south"), Private("ann", south)))
    == "the crop before a new one is kept as it was"
}

// The rule that's broken if Ann restocks her pond, or removes it.
fn broken_by_emptying(
  status: Status,
  at: Moment,
  is_removed: Bool,
  saves_expiry: Bool = false,
) -> Text? {
  broken_rule("ann", status, at, db => {
    if saves_expiry { expire(edit db) }
    if is_removed { db.ponds.remove(north) } else { db.ponds.put(north, stocked(2, 0)) }
  })
}

test "a crop stays in its pond while it's expected" {
  (rule, is_removed) = ("a crop stays in its pond while it's expected", each(false, true))
  expect broken_by_emptying(:waiting, first_ends - 1s, is_removed) == rule
  expect broken_by_emptying(:confirmed, last_ends, is_removed) == rule
  expect broken_by_emptying(:waiting, first_ends, is_removed, saves_expiry: true) is none
  closed: Status = each(:declined, :withdrawn, :canceled, :awaiting, :disputed, :accepted)
  expect broken_by_emptying(closed, monday_morning, is_removed) is none
}

test "a farm that moves on leaves no request that could wait again" {
  expect broken_by_emptying(:waiting, last_ends, each(false, true))
    == "a crop that has gone leaves no request open"
  expect broken_by_asking(1, :waiting, at: last_ends)
    == "a new request leaves no other open for its crop"
}

test "a crop that has been delivered isn't edited" {
  expect broken_rule("ann", :confirmed, db => db.ponds.put(north, stocked(1, 1))) is none
  expect broken_rule(
    "ann",
    each(:awaiting, :disputed, :accepted),
    db => db.ponds.put(north, stocked(1, 1)),
  ) == "a crop that has been delivered isn't edited"
}

test "a crop counts as sold while its request is confirmed or has a weight" {
  selling = Status.all.filter(status => {
    sample_state(status).requests.find(it => it.sold_crop, ("north", 1)) is not none
  })

  expect selling == [:confirmed, :awaiting, :disputed, :accepted]
}

// The rule that's broken if this user confirms Ann's request, and its crop has gone from the pond.
fn broken_by_selling_nothing(user_id: Str, status: Status, is_removed: Bool) -> Text? {
  history: List<Step> = [step_of("ann", status), step_of(user_id, :confirmed)]
  var before = sample_state(status)
  if is_removed { before.ponds.remove(north) } else { before.ponds.put(north, stocked(2, 0)) }
  broken_from(before, user_id, monday_morning, db => {
    db.requests.put("first", with_history(request_of("ann", :confirmed), history))
  })
}

test "a price is confirmed for a crop that's in its pond" {
  (user_id, status) =
    each(("bea", Status.waiting), ("ann", Status.awaiting), ("ann", Status.disputed))
  expect broken_by_selling_nothing(user_id, status, each(false, true))
    == "a price is confirmed for a crop that's in its pond"
}

test "a disabled farm's request isn't confirmed" {
  var tx = saved_state.fake_tx("bea", monday_morning, Role.buyer.rank())
  farm_id = copy members.add_account(edit tx, "cy@example.com", members.no_password(), database).id
  members.disable(edit tx, farm_id, members.allowed_by_app(), database)
  var before = sample_state(:declined)
  before.ponds.insert((farm_id, "north"), pond_of(farm_id))
  before.requests.insert("second", request_of(farm_id, :waiting))

  answer: Status = each(:confirmed, :declined)
  history: List<Step> = [step_of(farm_id, :waiting), step_of("bea", answer)]
  var after = copy before
  after.requests.put("second", with_history(request_of(farm_id, answer), history))
  saved_state.run_rules(before, after, edit tx)
  broken = tx.broken_rule.map(rule => Text(rule.text()))
  expect broken
    == (if answer is :confirmed { some("a disabled farm's request isn't confirmed") } else { none })
}
