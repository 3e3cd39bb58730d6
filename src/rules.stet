// The tests that `State.rules` makes of each request that a change touches. `was` is none for a new
// request, and `now` for one that's removed.
import ./request { may_follow, Request, Status }

pub fn keeps_confirmed_price(was: Request?, now: Request?) -> Bool {
  was?.price is none or now?.price == was?.price
}

pub fn keeps_terms(was: Request?, now: Request?) -> Bool {
  earlier = was else return true
  later = now else return false
  later.terms == earlier.terms and later.pond_id == earlier.pond_id and later.crop == earlier.crop
}

pub fn keeps_history(was: Request?, now: Request?) -> Bool {
  earlier = was else return true
  later = now else return false
  later.history.size >= earlier.history.size
    and later.history[..earlier.history.size] == earlier.history
}

// A farm is paid by the weight in the last step, so a delivery has one and no other step does.
pub fn records_step(was: Request?, now: Request?, by: Str, at: Moment) -> Bool {
  later = now else return true
  step = later.history.last() else return false
  later.history.size == (was?.history.size else 0) + 1
    and step.status == later.status
    and step.by == by
    and step.at == at
    and if later.status is :delivered { (step.kilos else 0) > 0 } else { step.kilos is none }
}

pub fn moves_in_order(was: Request?, now: Request?) -> Bool {
  later = now else return true
  earlier = was else return later.status is :waiting
  later.status == earlier.status or may_follow(earlier.status, later.status)
}

// Who may save a request with this status.
pub table may_set(status: Status, is_own: Bool, is_buyer: Bool) -> Bool {
  :waiting or :withdrawn or :canceled | true                 | _    => true
  :confirmed or :declined or :delivered or :canceled | false | true => true
  _                                   | _                    | _    => false
}
