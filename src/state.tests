// The rules for ponds and requests are broken on purpose in rules/.
import ./request { Status }
import ./testing/rule_breaking { broken_rule, price_list, sample_state }

test "only a buyer can set someone else's name" {
  expect broken_rule(each("ann", "bea"), db => db.names.put("ann", "Ann")) is none
  expect broken_rule("bo", db => db.names.put("ann", "Ann"))
    == "only a buyer can set someone else's name"
}

test "only a buyer posts prices" {
  expect broken_rule("bea", db => db.price_lists.put(2, price_list())) is none
  expect broken_rule("ann", db => db.price_lists.put(2, price_list()))
    == "only a buyer posts prices"
}

test "a posted price list is never rewritten" {
  rule = "a posted price list is never rewritten"
  backdated = PriceList { ..price_list(), posted_at: Moment.epoch() + 1h }
  expect broken_rule("bea", db => db.price_lists.put(1, backdated)) == rule
  expect broken_rule("bea", db => db.price_lists.remove(1)) == rule
}

test "a new price list takes the next number" {
  expect broken_rule("bea", db => db.price_lists.put(each(0, 3), price_list()))
    == "a new price list takes the next number"
}

test "a crop counts as sold while its request is confirmed or has a weight" {
  selling = Status.all.filter(status => {
    sample_state(status).requests.find(it => it.sold_crop, ("north", 1)) is not none
  })

  expect selling == [:confirmed, :awaiting, :disputed, :accepted]
}
