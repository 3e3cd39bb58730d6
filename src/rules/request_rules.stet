// The store's rules for each request that a change touches, which `State.rules` runs. `was` is none
// for a new request, and `now` for one that's removed.
import server/saved_state { Tx }
import ../request { may_follow, Request, Status }
import ../roles { Role }
import ../state { State }
import ./lookups {
  days_until, has_open_request, inside, is_left_behind, is_surely_open, surely_open_request,
  weighed_request,
}

// ## Confirmed prices

pub fn confirmed_prices(before: State, after: State, edit tx: Tx) {
  prices_stay = after.requests.all_changes(before.requests, (_, was, now) => {
    keeps_confirmed_grades(inside(was), inside(now))
  })

  kept_prices_stay = tx.keeps_rule("confirmed grades and prices never change", prices_stay)
  proved require kept_prices_stay
}

fn keeps_confirmed_grades(was: Request?, now: Request?) -> Bool {
  was?.confirmed is none or now?.confirmed == was?.confirmed
}

// ## Steps

pub fn steps(before: State, after: State, edit tx: Tx) {
  in_order = after.requests.all_changes(before.requests, (_, was, now) => {
    moves_in_order(inside(was), inside(now))
  })

  kept_in_order = tx.keeps_rule("a request's steps come in order", in_order)
  proved require kept_in_order

  is_buyer = tx.role >= Role.buyer.rank()
  by_right_side = after.requests.all_changes(before.requests, (_, was, now) => {
    status = inside(now)?.status else return true
    may_set(inside(was)?.status, status, is_own: now?.owner == tx.user_id, is_buyer: is_buyer)
  })

  kept_by_right_side =
    tx.keeps_rule("only its farmer asks, and only a buyer answers", by_right_side)
  proved require kept_by_right_side

  is_enabled = after.requests.all_changes(before.requests, (_, was, now) => {
    inside(was)?.status != :waiting
      or inside(now)?.status != :confirmed
      or tx.members.get(now?.owner else "")?.disabled != true
  })

  kept_is_enabled = tx.keeps_rule("a disabled farm's request isn't confirmed", is_enabled)
  proved require kept_is_enabled
}

fn moves_in_order(was: Request?, now: Request?) -> Bool {
  later = now else return true
  earlier = was else return later.status is :waiting
  later.status == earlier.status or may_follow(earlier.status, later.status)
}

// Who may take a request from the `earlier` status to this one. A farm only goes back to a price
// that was confirmed, by saying that nothing was delivered. Expiry has a rule of its own.
table may_set(earlier: Status?, status: Status, is_own: Bool, is_buyer: Bool) -> Bool {
  some(:waiting)                     | :expired   | _ | _ => true
  some(:awaiting) or some(:disputed) | :confirmed | _ | _ => is_own
  _                                  | :waiting or :withdrawn or :canceled or :disputed or :accepted | true | _ => true
  _                                  | :confirmed or :declined or :awaiting or :canceled | false | true => true
  _                                  | _          | _ | _ => false
}

// ## Two samples

pub fn two_samples(before: State, after: State, edit tx: Tx) {
  has_samples = after.requests.all_changes(before.requests, (_, was, now) => {
    asked = inside(now) else return true
    was is not none
      or (inside(after.ponds.get((tx.user_id, asked.pond_id)))?.samples.size else 0) >= 2
  })

  kept_has_samples = tx.keeps_rule("a request is for a pond with two samples", has_samples)
  proved require kept_has_samples
}

// ## History

pub fn history(before: State, after: State, edit tx: Tx) {
  terms_stay = after.requests.all_changes(before.requests, (_, was, now) => {
    keeps_terms(inside(was), inside(now)) and (was is none or now?.owner == was?.owner)
  })

  kept_terms_stay = tx.keeps_rule("what was asked for is never changed or erased", terms_stay)
  proved require kept_terms_stay

  history_stays = after.requests.all_changes(before.requests, (_, was, now) => {
    keeps_history(inside(was), inside(now))
  })

  kept_history_stays = tx.keeps_rule("a request's history is never rewritten", history_stays)
  proved require kept_history_stays

  is_recorded = after.requests.all_changes(before.requests, (_, was, now) => {
    records_step(
      inside(was),
      inside(now),
      by: after.names.get(tx.user_id) else "",
      by_id: tx.user_id,
      at: tx.now,
    )
  })

  kept_is_recorded = tx.keeps_rule("each step is added to the history", is_recorded)
  proved require kept_is_recorded
}

fn keeps_terms(was: Request?, now: Request?) -> Bool {
  earlier = was else return true
  later = now else return false
  later.terms == earlier.terms and later.pond_id == earlier.pond_id and later.crop == earlier.crop
}

fn keeps_history(was: Request?, now: Request?) -> Bool {
  earlier = was else return true
  later = now else return false
  later.history.size >= earlier.history.size
    and later.history[..earlier.history.size] == earlier.history
}

// A farm is paid by the statement in the last step, so a weighing or an answer to it has one, and
// no other step does.
fn records_step(was: Request?, now: Request?, by: Str, by_id: Str, at: Moment) -> Bool {
  later = now else return true
  if later.status is :expired { return later.history == was?.history }  // That's nobody's step.
  step = later.history.last() else return false
  later.history.size == (was?.history.size else 0) + 1
    and step.status == later.status
    and step.by == by
    and step.by_id == by_id
    and step.at == at
    and match later.status {
      :awaiting => step.statement is some(landed)
        and landed.paid_kilos() > 0
        and landed.delivered() <= 20_000_000
      :disputed | :accepted => true  // `answers_recorded_statement` covers these.
      else => step.statement is none
    }
}

// ## Deadlines

// A rule knows the time but not the packing house's zone, and clocks run from 12 hours behind UTC
// to 14 ahead. So these refuse what's too late or too soon wherever it is. The claims in deals.stet
// have the exact day.
pub fn deadlines(before: State, after: State, edit tx: Tx) {
  in_time = after.requests.all_changes(before.requests, (_, was, now) => {
    is_answered_in_time(inside(was), inside(now), tx.now)
  })

  kept_in_time = tx.keeps_rule("a request isn't answered once its week has ended", in_time)
  proved require kept_in_time

  has_ended = after.requests.all_changes(before.requests, (id, was, now) => {
    inside(now)?.status != :expired
      or (now?.owner == tx.user_id and not is_surely_open(inside(was), tx.now))
      or is_left_behind(before, id)
  })

  kept_has_ended = tx.keeps_rule("a request doesn't expire early", has_ended)
  proved require kept_has_ended

  is_bound = after.requests.all_changes(before.requests, (_, was, now) => {
    binds_buyer(inside(was), inside(now), is_own: now?.owner == tx.user_id, at: tx.now)
  })

  kept_is_bound = tx.keeps_rule("a buyer can't close a confirmed harvest early", is_bound)
  proved require kept_is_bound
}

fn is_answered_in_time(was: Request?, now: Request?, at: Moment) -> Bool {
  later = now else return true
  was?.status != :waiting or later.status is :waiting | :expired or days_until(later, at - 12h) >= 0
}

fn binds_buyer(was: Request?, now: Request?, is_own: Bool, at: Moment) -> Bool {
  later = now else return true
  if is_own or was?.status != :confirmed { return true }
  if later.status is :canceled { return days_until(later, at + 14h) < 0 }
  later.status is not :awaiting or days_until(later, at + 14h) <= 0
}

// ## Weights

pub fn weights(before: State, after: State, edit tx: Tx) {
  needs_farm = after.requests.all_changes(before.requests, (_, was, now) => {
    leaves_weight_to_farm(inside(was), inside(now), is_own: now?.owner == tx.user_id)
  })

  kept_needs_farm = tx.keeps_rule("only its farm settles or undoes a weight", needs_farm)
  proved require kept_needs_farm

  same_statement = after.requests.all_changes(before.requests, (_, was, now) => {
    answers_recorded_statement(inside(was), inside(now))
  })

  kept_same_statement =
    tx.keeps_rule("a farm answers the statement that was recorded", same_statement)
  proved require kept_same_statement

  is_final = after.requests.all_changes(before.requests, (_, was, now) => {
    keeps_accepted(inside(was), inside(now))
  })

  kept_is_final = tx.keeps_rule("an accepted statement never changes", is_final)
  proved require kept_is_final
}

// Whatever others do to a harvest that has a weight, it keeps one, and only its farm can settle it.
fn leaves_weight_to_farm(was: Request?, now: Request?, is_own: Bool) -> Bool {
  later = now else return true
  is_weighed = was?.status.has_weight == true or later.status.has_weight
  is_own or not is_weighed or (later.status.has_weight and not later.status.is_settled)
}

// A farm answers the very statement that a buyer recorded.
fn answers_recorded_statement(was: Request?, now: Request?) -> Bool {
  now?.status is not some(:disputed | :accepted) or now?.statement() == was?.statement()
}

fn keeps_accepted(was: Request?, now: Request?) -> Bool { was?.status != :accepted or now == was }

// ## Totals

pub fn totals(before: State, after: State, edit tx: Tx) {
  is_whole = after.requests.all_changes(before.requests, (_, _, now) => {
    accounts_for_each_kilo(inside(now))
  })

  kept_is_whole = tx.keeps_rule("each kilogram has a confirmed grade or a reason", is_whole)
  proved require kept_is_whole
}

// No kilogram is in a grade that has no price, or goes unpaid with no reason.
fn accounts_for_each_kilo(now: Request?) -> Bool {
  later = now else return true
  if later.status is not :awaiting { return true }
  later.statement() is some(landed)
    and later.confirmed?.grades.size == landed.graded.size
    and (landed.rejected == 0 or not landed.reason.is_blank())
}

// ## One sale

// The index `sold_crop` refuses a second sale under one crop's number, so these keep a request's
// number true to its pond. The rest of this rule is in pond_rules.stet.
pub fn one_sale(before: State, after: State, edit tx: Tx) {
  is_current = after.requests.all_changes(before.requests, (_, was, now) => {
    asked = inside(now) else return true
    was is not none or inside(after.ponds.get((tx.user_id, asked.pond_id)))?.crop == asked.crop
  })

  kept_is_current = tx.keeps_rule("a request is for the crop that's in its pond", is_current)
  proved require kept_is_current

  is_there = after.requests.all_changes(before.requests, (_, _, now) => {
    asked = inside(now) else return true
    asked.status is not :confirmed
      or inside(after.ponds.get((now?.owner else "", asked.pond_id)))?.crop == asked.crop
  })

  kept_is_there = tx.keeps_rule("a price is confirmed for a crop that's in its pond", is_there)
  proved require kept_is_there

  is_free = after.requests.all_changes(before.requests, (_, was, now) => {
    asked = inside(now) else return true
    was is not none
      or (surely_open_request(before, tx.user_id, asked.pond_id, asked.crop, tx.now) is none
        and weighed_request(before, tx.user_id, asked.pond_id, asked.crop) is none)
  })

  kept_is_free = tx.keeps_rule("a crop that's spoken for isn't requested again", is_free)
  proved require kept_is_free

  // This doesn't go by the clock, so no request comes back to life if that's set back.
  is_alone = after.requests.all_changes(before.requests, (id, was, now) => {
    asked = inside(now) else return true
    was is not none
      or not has_open_request(after, tx.user_id, asked.pond_id, asked.crop, except: id)
  })

  kept_is_alone = tx.keeps_rule("a new request leaves no other open for its crop", is_alone)
  proved require kept_is_alone
}
