// The tests that `State.rules` makes of each request that a change touches. `was` is none for a new
// request, and `now` for one that's removed.
import time
import ./calendar { day_number, monday_number_at }
import ./request { is_open_in, may_follow, Request, Status }

pub fn keeps_confirmed_grades(was: Request?, now: Request?) -> Bool {
  was?.confirmed is none or now?.confirmed == was?.confirmed
}

pub fn keeps_terms(was: Request?, now: Request?) -> Bool {
  earlier = was else return true
  later = now else return false
  later.terms == earlier.terms and later.pond_id == earlier.pond_id and later.crop == earlier.crop
}

pub fn keeps_history(was: Request?, now: Request?) -> Bool {
  earlier = was else return true
  later = now else return false
  later.history.size >= earlier.history.size
    and later.history[..earlier.history.size] == earlier.history
}

// A farm is paid by the statement in the last step, so a weighing or an answer to it has one, and
// no other step does.
pub fn records_step(was: Request?, now: Request?, by: Str, by_id: Str, at: Moment) -> Bool {
  later = now else return true
  if later.status is :expired { return later.history == was?.history }  // That's nobody's step.
  step = later.history.last() else return false
  later.history.size == (was?.history.size else 0) + 1
    and step.status == later.status
    and step.by == by
    and step.by_id == by_id
    and step.at == at
    and match later.status {
      :awaiting => step.statement is some(landed)
        and landed.paid_kilos() > 0
        and landed.delivered() <= 20_000_000
      :disputed | :accepted => true  // `answers_recorded_statement` covers these.
      else => step.statement is none
    }
}

pub fn moves_in_order(was: Request?, now: Request?) -> Bool {
  later = now else return true
  earlier = was else return later.status is :waiting
  later.status == earlier.status or may_follow(earlier.status, later.status)
}

// A rule knows the time but not the packing house's zone, and clocks run from 12 hours behind UTC
// to 14 ahead. So the next two refuse what's too late or too soon wherever it is. The claims in
// deals.stet have the exact day.
pub fn is_answered_in_time(was: Request?, now: Request?, at: Moment) -> Bool {
  later = now else return true
  was?.status != :waiting or later.status is :waiting | :expired or days_until(later, at - 12h) >= 0
}

pub fn binds_buyer(was: Request?, now: Request?, is_own: Bool, at: Moment) -> Bool {
  later = now else return true
  if is_own or was?.status != :confirmed { return true }
  if later.status is :canceled { return days_until(later, at + 14h) < 0 }
  later.status is not :awaiting or days_until(later, at + 14h) <= 0
}

// Whatever others do to a harvest that has a weight, it keeps one, and only its farm can settle it.
pub fn leaves_weight_to_farm(was: Request?, now: Request?, is_own: Bool) -> Bool {
  later = now else return true
  is_weighed = was?.status.has_weight == true or later.status.has_weight
  is_own or not is_weighed or (later.status.has_weight and not later.status.is_settled)
}

// No kilogram is in a grade that has no price, or goes unpaid with no reason.
pub fn accounts_for_each_kilo(now: Request?) -> Bool {
  later = now else return true
  if later.status is not :awaiting { return true }
  later.statement() is some(landed)
    and later.confirmed?.grades.size == landed.graded.size
    and (landed.rejected == 0 or not landed.reason.is_blank())
}

// A farm answers the very statement that a buyer recorded.
pub fn answers_recorded_statement(was: Request?, now: Request?) -> Bool {
  now?.status is not some(:disputed | :accepted) or now?.statement() == was?.statement()
}

pub fn keeps_accepted(was: Request?, now: Request?) -> Bool {
  was?.status != :accepted or now == was
}

// A request that may have expired somewhere doesn't count.
pub fn is_surely_open(saved: Request?, at: Moment) -> Bool {
  claim result == is_open_in(saved, monday_number_at(at + 14h))

  asked = saved else return false
  asked.status is :confirmed or (asked.status is :waiting and days_until(asked, at + 14h) >= 0)
}

// This is 0 during the request's week, and negative after it.
fn days_until(asked: Request, clock: Moment) -> Int {
  claim result == day_number(asked.terms.projection.week) - monday_number_at(clock)

  time.days_between(time.date(clock).monday(), asked.week())
}

// Who may take a request from the `earlier` status to this one. A farm only goes back to a price
// that was confirmed, by saying that nothing was delivered. Expiry has a rule of its own.
pub table may_set(earlier: Status?, status: Status, is_own: Bool, is_buyer: Bool) -> Bool {
  some(:waiting)                     | :expired   | _ | _ => true
  some(:awaiting) or some(:disputed) | :confirmed | _ | _ => is_own
  _                                  | :waiting or :withdrawn or :canceled or :disputed or :accepted | true | _ => true
  _                                  | :confirmed or :declined or :awaiting or :canceled | false | true => true
  _                                  | _          | _ | _ => false
}
