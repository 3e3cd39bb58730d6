import ../state { PriceList }
import ../testing/rule_breaking { broken_rule, price_list }

test "only a buyer posts prices" {
  expect broken_rule("bea", db => db.price_lists.put(2, price_list())) is none
  expect broken_rule("ann", db => db.price_lists.put(2, price_list()))
    == "only a buyer posts prices"
}

test "a posted price list is never rewritten" {
  rule = "a posted price list is never rewritten"
  backdated = PriceList { ..price_list(), posted_at: Moment.epoch() + 1h }
  expect broken_rule("bea", db => db.price_lists.put(1, backdated)) == rule
  expect broken_rule("bea", db => db.price_lists.remove(1)) == rule
}

test "a new price list takes the next number" {
  expect broken_rule("bea", db => db.price_lists.put(each(0, 3), price_list()))
    == "a new price list takes the next number"
}
