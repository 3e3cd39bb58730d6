// These tests break each rule in `State.rules` on purpose. The mutations never do, so nothing else
// would notice if a rule were weakened or removed.
import ../share/grades { three_grades }
import ./forecast { facts_with }

fn price_list() -> PriceList {
  PriceList { ladder: three_grades(), posted_at: Moment.epoch() }
}

fn pond_of(farm_id: Str, name: PondName = "North") -> Private<Pond> {
  facts = facts_with()
  Private(farm_id, Pond { name, estimates: facts.estimates, samples: facts.samples })
}

fn sample_state() -> State {
  var sample = State {}
  sample.price_lists.insert(1, price_list())
  sample.ponds.insert(("ann", "north"), pond_of("ann"))
  sample
}

// Returns the name of the rule that refuses this edit, or none. Bea is a buyer, and the rest farm.
fn broken_rule(user_id: Str, make_edit: fn(edit State)) -> Text? {
  role: Role = if user_id == "bea" { :buyer } else { :farmer }
  before = sample_state()
  var after = copy before, tx = saved_state.fake_tx(user_id, Moment.epoch(), role.rank())
  make_edit(edit after)
  saved_state.run_rules(before, after, edit tx)
  tx.broken_rule.map(rule => Text(rule.text()))
}

test "only a buyer can set someone else's name" {
  expect broken_rule(each("ann", "bea"), db => db.names.put("ann", "Ann")) is none
  expect broken_rule("bo", db => db.names.put("ann", "Ann"))
    == "only a buyer can set someone else's name"
}

test "only a buyer posts prices" {
  expect broken_rule("bea", db => db.price_lists.put(2, price_list())) is none
  expect broken_rule("ann", db => db.price_lists.put(2, price_list()))
    == "only a buyer posts prices"
}

test "a posted price list is never rewritten" {
  rule = "a posted price list is never rewritten"
  backdated = PriceList { ..price_list(), posted_at: Moment.epoch() + 1h }
  expect broken_rule("bea", db => db.price_lists.put(1, backdated)) == rule
  expect broken_rule("bea", db => db.price_lists.remove(1)) == rule
}

test "only its farmer changes a pond" {
  rule = "only its farmer changes a pond"
  north: (Text, Text) = ("ann", "north")
  other = each("bo", "bea")
  expect broken_rule("ann", db => db.ponds.put(north, pond_of("ann", "Renamed"))) is none
  expect broken_rule(other, db => db.ponds.put(north, pond_of("ann", "Renamed"))) == rule
  expect broken_rule(other, db => db.ponds.put(north, pond_of(other))) == rule
  expect broken_rule(other, db => db.ponds.remove(north)) == rule
  expect broken_rule("ann", db => db.ponds.put(north, pond_of(other))) == rule
}
