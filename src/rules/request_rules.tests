import server/members
import server/private_rows { Private }
import server/saved_state
import ../../share/crop { CropNumber }
import ../../share/grades { Grade, Ladder, three_grades }
import ../../share/statement { Statement, all_medium }
import ../forecast { Facts }
import ../request { Step }
import ../state { Pond, database }
import ../testing/rule_breaking {
  broken_from, broken_rule, expire, first_begins, first_ends, last_ends, monday_morning, north,
  opened, pond_of, request_of, sample_state, step_of, stocked, with_history,
}
import ../testing/values { facts_with, march }

// The rule that's broken if this user replaces Ann's request, and adds that step to its history.
fn broken_by(
  user_id: Str,
  status: Status,
  replacement: Private<Request>,
  at: Moment = monday_morning,
) -> Text? {
  step = Step { ..step_of(user_id, opened(replacement).status), at }
  history: List<Step> = [step_of("ann", status), step]
  broken_rule(
    user_id,
    status,
    at,
    db => db.requests.put("first", with_history(replacement, history)),
  )
}

// The rule that's broken if Bea gives Ann's request this history.
fn broken_history(status: Status, later: Status, history: List<Step>) -> Text? {
  replacement = with_history(request_of("ann", later), history)
  broken_rule("bea", status, db => db.requests.put("first", replacement))
}

// ## Confirmed prices

test "confirmed grades and prices never change" {
  rule = "confirmed grades and prices never change"
  later: Status = each(:confirmed, :awaiting, :canceled)
  at = march(8).start_of_day()  // A buyer may call it off once its week has ended.
  expect broken_by("bea", :confirmed, request_of("ann", later), at) is none
  expect broken_by("bea", :confirmed, request_of("ann", later, price: 4.99)) == rule
  expect broken_by("bea", :confirmed, request_of("ann", :declined)) == rule
  expect broken_rule("bea", later, db => db.requests.remove("first")) == rule
}

test "nor does a confirmed grade's name or size, and none is added or dropped" {
  [small, medium, large] = three_grades().grades else panic("there are three")
  alterations: List<List<Grade>> = [
    [small, medium, Grade { ..large, name: "Jumbo" }],
    [small, medium, Grade { ..large, from: 21 }],
    [small, medium],
    [small, medium, large, Grade { id: 4, name: "Jumbo", from: 30, price: 8 }],
  ]
  for altered in alterations {
    changed = Request {
      ..opened(request_of("ann", :awaiting)),
      confirmed: Ladder { grades: altered },
    }

    expect broken_by("bea", :confirmed, Private("ann", changed))
      == "confirmed grades and prices never change"
  }
}

// ## Steps

test "a request's steps come in order" {
  rule = "a request's steps come in order"
  expect broken_by("bea", :waiting, request_of("ann", :awaiting)) == rule
  expect broken_by(
    "bea",
    each(:withdrawn, :declined, :expired, :canceled),
    request_of("ann", :confirmed),
  ) == rule
  expect broken_by("ann", each(:awaiting, :disputed), request_of("ann", :canceled)) == rule
  expect broken_rule("bea", :declined, db => db.requests.put("new", request_of("ann", :confirmed)))
    == rule
}

test "only its farmer asks, and only a buyer answers" {
  rule = "only its farmer asks, and only a buyer answers"
  expect broken_by("ann", :waiting, request_of("ann", :withdrawn)) is none
  expect broken_by(each("bo", "bea"), :waiting, request_of("ann", :withdrawn)) == rule
  expect broken_by("bea", :waiting, request_of("ann", :confirmed)) is none
  expect broken_by(each("ann", "bo"), :waiting, request_of("ann", :confirmed)) == rule
  expect not may_set(:waiting, :confirmed, is_own: true, is_buyer: true)
}

test "a disabled farm's request isn't confirmed" {
  var tx = saved_state.fake_tx("bea", monday_morning, Role.buyer.rank())
  farm_id = copy members.add_account(edit tx, "cy@example.com", members.no_password(), database).id
  members.disable(edit tx, farm_id, members.allowed_by_app(), database)
  var before = sample_state(:declined)
  before.ponds.insert((farm_id, "north"), pond_of(farm_id))
  before.requests.insert("second", request_of(farm_id, :waiting))

  answer: Status = each(:confirmed, :declined)
  history: List<Step> = [step_of(farm_id, :waiting), step_of("bea", answer)]
  var after = copy before
  after.requests.put("second", with_history(request_of(farm_id, answer), history))
  saved_state.run_rules(before, after, edit tx)
  broken = tx.broken_rule.map(rule => Text(rule.text()))
  expect broken
    == (if answer is :confirmed { some("a disabled farm's request isn't confirmed") } else { none })
}

// ## Two samples

test "a request is for a pond with two samples" {
  count = each(0, 1, 2)
  broken = broken_rule("ann", :declined, db => {
    Facts { estimates, samples, .. } = facts_with()
    db.ponds.put(("ann", "north"), Private("ann", Pond {
      name: "North",
      estimates,
      samples: samples[..count],
    }))

    db.requests.put("new", request_of("ann", :waiting))
  })

  if count == 2 {
    expect broken is none
  } else {
    expect broken == "a request is for a pond with two samples"
  }
}

// ## History

test "what was asked for is never changed or erased" {
  rule = "what was asked for is never changed or erased"
  expect broken_by("bea", :waiting, request_of("ann", :confirmed, week: 1)) == rule
  expect broken_by("bo", :waiting, request_of("bo", :waiting)) == rule
  expect broken_rule("ann", db => db.requests.remove("first")) == rule
}

test "a request's history is never rewritten" {
  rule = "a request's history is never rewritten"
  (weighed, corrected) =
    (step_of("ann", :awaiting), Step { ..step_of("bea", :awaiting), statement: all_medium(9) })
  expect broken_history(:awaiting, :awaiting, [weighed, corrected]) is none
  expect broken_history(:awaiting, :awaiting, []) == rule
  expect broken_history(:awaiting, :awaiting, [corrected]) == rule
  expect broken_history(:awaiting, :awaiting, [corrected, weighed]) == rule
  altered = each(
    Step { ..weighed, statement: all_medium(9) },
    Step { ..weighed, note: "Spoiled" },
    Step { ..weighed, by: "bo" },
    Step { ..weighed, at: monday_morning - 1h },
  )
  expect broken_history(:awaiting, :awaiting, [altered, corrected]) == rule
}

test "each step is added to the history, with its own status, name, account and time" {
  rule = "each step is added to the history"
  (asked, confirmed) = (step_of("ann", :waiting), step_of("bea", :confirmed))
  expect broken_history(:waiting, :confirmed, [asked, confirmed]) is none
  expect broken_history(:waiting, :confirmed, [asked]) == rule
  expect broken_history(:waiting, :confirmed, [asked, asked, confirmed]) == rule
  untrue = each(
    Step { ..confirmed, status: :declined },
    Step { ..confirmed, by: "ann" },
    Step { ..confirmed, by_id: "ann" },
    Step { ..confirmed, by_id: none },
    Step { ..confirmed, at: monday_morning - 1h },
    Step { ..confirmed, statement: all_medium(1_650) },
  )
  expect broken_history(:waiting, :confirmed, [asked, untrue]) == rule
}

test "only a buyer can change what a delivery weighed, and never to nothing" {
  all_rejected = Statement { graded: [0, 0, 0], rejected: 30, reason: "Soft" }
  unweighed = Step {
    ..step_of("bea", :awaiting),
    statement: each(none, some(all_medium(0)), some(all_rejected)),
  }

  expect broken_history(:awaiting, :awaiting, [step_of("ann", :awaiting), unweighed])
    == "each step is added to the history"
  expect broken_by(each("ann", "bo"), :awaiting, request_of("ann", :awaiting))
    == "only its farmer asks, and only a buyer answers"
}

test "no statement's lines add up to more than 20,000,000 kg" {
  corrected = Step {
    ..step_of("bea", :awaiting),
    statement: Statement { graded: [1, 0, 20_000_000] },
  }

  expect broken_history(:awaiting, :awaiting, [step_of("ann", :awaiting), corrected])
    == "each step is added to the history"
}

// ## Deadlines

test "a request isn't answered once its week has ended" {
  (user_id, answer) =
    each(("bea", Status.confirmed), ("bea", Status.declined), ("ann", Status.withdrawn))
  answered = request_of("ann", answer)
  expect broken_by(user_id, :waiting, answered, at: last_ends - 1s) is none
  expect broken_by(user_id, :waiting, answered, at: last_ends + each(0s, 8_760h))
    == "a request isn't answered once its week has ended"
}

test "a request doesn't expire early, or by anyone else's doing" {
  expect broken_rule("ann", at: first_ends, db => expire(edit db)) is none
  expect broken_rule("ann", at: first_ends - 1s, db => expire(edit db))
    == "a request doesn't expire early"
  expect broken_rule(each("bo", "bea"), at: last_ends, db => expire(edit db))
    == "a request doesn't expire early"
  expect broken_by("ann", :waiting, request_of("ann", :expired), at: last_ends)
    == "each step is added to the history"
}

test "a buyer can't call a harvest off before its week ends, or weigh it before that begins" {
  rule = "a buyer can't close a confirmed harvest early"
  (canceled, delivered) = (request_of("ann", :canceled), request_of("ann", :awaiting))
  expect broken_by("bea", :confirmed, canceled, at: each(first_begins - 1h, first_ends - 1s))
    == rule
  expect broken_by("bea", :confirmed, canceled, at: first_ends) is none
  expect broken_by("ann", :confirmed, canceled) is none
  expect broken_by("bea", :confirmed, delivered, at: first_begins - 1s) == rule
  expect broken_by("bea", :confirmed, delivered, at: first_begins) is none
}

// ## Weights

test "only its farm settles or undoes a weight" {
  answered = request_of("ann", each(:confirmed, :disputed, :accepted))
  expect broken_by("ann", :awaiting, answered) is none
  expect broken_by(each("bo", "bea"), :awaiting, answered)
    == "only its farmer asks, and only a buyer answers"

  // Other rules refuse these first, so this one is also tried by itself.
  weighed = opened(request_of("ann", :awaiting))
  allowed = Status.all.filter(later => {
    leaves_weight_to_farm(weighed, opened(request_of("ann", later)), is_own: false)
  })

  expect allowed == [:awaiting, :disputed]
  expect not leaves_weight_to_farm(
    opened(request_of("ann", :confirmed)),
    opened(request_of("ann", :accepted)),
    is_own: false,
  )
}

test "a farm answers the statement that was recorded" {
  other = each(
    all_medium(1_649),
    all_medium(1_651),
    Statement { graded: [0, 1_649, 1] },
    Statement { graded: [0, 1_649, 0], rejected: 1, reason: "Soft" },
  )
  answer = Step { ..step_of("ann", each(:disputed, :accepted)), statement: other }
  answered = with_history(request_of("ann", answer.status), [step_of("ann", :awaiting), answer])
  expect broken_rule("ann", :awaiting, db => db.requests.put("first", answered))
    == "a farm answers the statement that was recorded"
}

test "an accepted statement never changes" {
  expect broken_by("ann", :accepted, request_of("ann", :accepted))
    == "an accepted statement never changes"
  for later in Status.all {
    expect broken_by(each("ann", "bea"), :accepted, request_of("ann", later)) is not none
  }
}

// ## Totals

test "each kilogram has a confirmed grade or a reason" {
  landed = each(
    Statement { graded: [0, 1_650] },
    Statement { graded: [0, 0, 0, 1_650] },
    Statement { graded: [0, 1_650, 0], rejected: 30, reason: " " },
  )
  corrected = Step { ..step_of("bea", :awaiting), statement: landed }
  expect broken_history(:awaiting, :awaiting, [step_of("ann", :awaiting), corrected])
    == "each kilogram has a confirmed grade or a reason"
}

// ## One sale

// The rule that's broken if Ann asks for this crop of her pond, when her first request has this
// status.
fn broken_by_asking(
  crop: CropNumber,
  status: Status,
  at: Moment = monday_morning,
  saves_expiry: Bool = false,
) -> Text? {
  history: List<Step> = [Step { ..step_of("ann", :waiting), at }]
  asked = Request { ..opened(request_of("ann", :waiting, week: 1)), crop, history }
  broken_rule("ann", status, at, db => {
    if saves_expiry { expire(edit db) }
    db.requests.put("new", Private("ann", asked))
  })
}

test "a request is for the crop that's in its pond" {
  expect broken_by_asking(each(0, 2), each(:declined, :awaiting))
    == "a request is for the crop that's in its pond"
}

// The rule that's broken if this user confirms Ann's request, and its crop has gone from the pond.
fn broken_by_selling_nothing(user_id: Str, status: Status, is_removed: Bool) -> Text? {
  history: List<Step> = [step_of("ann", status), step_of(user_id, :confirmed)]
  var before = sample_state(status)
  if is_removed { before.ponds.remove(north) } else { before.ponds.put(north, stocked(2, 0)) }
  broken_from(before, user_id, monday_morning, db => {
    db.requests.put("first", with_history(request_of("ann", :confirmed), history))
  })
}

test "a price is confirmed for a crop that's in its pond" {
  (user_id, status) =
    each(("bea", Status.waiting), ("ann", Status.awaiting), ("ann", Status.disputed))
  expect broken_by_selling_nothing(user_id, status, each(false, true))
    == "a price is confirmed for a crop that's in its pond"
}

test "a crop that's spoken for isn't requested again" {
  rule = "a crop that's spoken for isn't requested again"
  expect broken_by_asking(1, each(:declined, :withdrawn, :canceled)) is none
  expect broken_by_asking(1, :waiting, at: first_ends, saves_expiry: true) is none
  expect broken_by_asking(1, :waiting, at: first_ends - 1s) == rule
  expect broken_by_asking(1, each(:confirmed, :awaiting, :disputed, :accepted), at: last_ends)
    == rule
}

test "a new request leaves no other that could wait again" {
  expect broken_by_asking(1, :waiting, at: last_ends)
    == "a new request leaves no other open for its crop"
}
