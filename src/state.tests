// The other rules of the store are broken on purpose in the tests in rules/.
import ./request { Status }
import ./testing/rule_breaking { broken_rule, sample_state }

test "only a buyer can set someone else's name" {
  expect broken_rule(each("ann", "bea"), db => db.names.put("ann", "Ann")) is none
  expect broken_rule("bo", db => db.names.put("ann", "Ann"))
    == "only a buyer can set someone else's name"
}

test "a crop counts as sold while its request is confirmed or has a weight" {
  selling = Status.all.filter(status => {
    sample_state(status).requests.find(it => it.sold_crop, ("north", 1)) is not none
  })

  expect selling == [:confirmed, :awaiting, :disputed, :accepted]
}
