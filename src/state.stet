// What the server saves, and the rules that it follows. Rows are held in memory, and each change is
// synced to a log on disk before the reply is sent.
import time
import server/members
import server/private_rows { Private }
import server/saved_state
import server/store
import ../share/crop { Estimates, PondName, Samples }
import ../share/grades { Ladder }
import ./calendar { monday_number_at }
import ./request { is_open_in, Request }
import ./roles { Role }
import ./rules

// A form shows the message that follows each `where`.
pub type UserName = Text
  where not it.is_blank() and it.char_count() <= 100, "Enter a name of up to 100 characters."

pub data PriceList { ladder: Ladder, posted_at: Moment } where ladder.rises_at_each_grade()

// `earlier` is the crop that an undo would bring back, and `last_undone` is the number of the last
// one that an undo took away.
pub data Pond {
  name: PondName,
  estimates: Estimates,
  crop: Int = 1,
  samples: Samples = [],
  earlier: EarlierCrop? = none,
  last_undone: Int = 0,
} where earlier is none or ((earlier?.crop else 0) < crop and last_undone < crop)

// What a pond had just before a new crop was started in it.
pub data EarlierCrop { crop: Int, estimates: Estimates, samples: Samples, replaced_on: time.Date }

pub data RequestIndexes {
  farm: store.Index<Text>,
  is_settled: store.Index<Bool>,
  weighed_week: store.Index<time.Date>,
  crop: store.Index<(Text, Int)>,
  open_crop: store.Index<(Text, Int)>,
  sold_crop: store.Index<(Text, Int)>,
}

pub RequestIndexes is store.Indexes<Text, Private<Request>> {
  fn add_keys(edit self, _id: Text, stored: Private<Request>) {
    @farm.add(stored.owner)
    saved = stored.read_for_index(@crop)
    @is_settled.add(saved.status.is_settled)
    if saved.status.has_weight { @weighed_week.add(saved.week()) }
    @crop.add((saved.pond_id, saved.crop))
    if saved.status.is_open() { @open_crop.add((saved.pond_id, saved.crop)) }

    // The store refuses a second row with this key, so a crop is never sold twice.
    if saved.status.is_sold() { @sold_crop.add_unique((saved.pond_id, saved.crop)) }
  }
}

pub type State {
  // By user id. A farmer's name is their farm's.
  pub names: store.Table<Text, UserName> = store.Table(),

  // Numbered from 1. The last one is in force.
  pub price_lists: store.Table<Int, PriceList> = store.Table(),

  // By farm and id.
  pub ponds: store.Table<(Text, Text), Private<Pond>> = store.Table(),

  // By id. Each is owned by the farm that made it.
  pub requests: store.Table<Text, Private<Request>, store.InMemory, RequestIndexes> = store.Table(),
}

pub State is store.Tables

pub const database = saved_state.Database<State>.new()

// Users sign in with an email address that they've shown is theirs. Their session is in a cookie.
pub const store_options: saved_state.Options = saved_state.Options {
  members: members.Options {
    token_transport: :cookie,
    names: :confirmed_emails,
    // So that an admin who leaves can be removed by another. Any admin can then demote or disable
    // the rest.
    top_role: Role.admin.rank(),
  },
}

pub State is saved_state.Stored {
  keeps_members = true
  keeps_jobs = true
  staff_role = Role.buyer.rank()  // The lowest rank for an export that takes `Staff`.

  // This runs after every change, whichever mutation, job or sign-up made it. If a rule is broken,
  // nothing is saved.
  fn rules(before: State, after: State, edit tx: saved_state.Tx) {
    // A new table won't compile until it's listed here. Give it a rule, or write `name: _`.
    State { names, price_lists, ponds, requests } = after
    is_buyer = tx.role >= Role.buyer.rank()

    only_own_name = names.all_changes(before.names, (member_id, _, _) => member_id == tx.user_id)
    tx.guard_rule("only a buyer can set someone else's name", only_own_name or is_buyer)

    only_buyers_post = is_buyer or price_lists.all_changes(before.price_lists, (_, _, _) => false)
    kept_only_buyers_post = tx.keeps_rule("only a buyer posts prices", only_buyers_post)
    proved require kept_only_buyers_post

    lists_stay = price_lists.all_old_rows(before.price_lists, _ => false)
    kept_lists_stay = tx.keeps_rule("a posted price list is never rewritten", lists_stay)
    proved require kept_lists_stay

    is_next = price_lists.all_changes(before.price_lists, (number, _, _) => {
      before.price_lists.size() < number <= price_lists.size()
    })

    kept_is_next = tx.keeps_rule("a new price list takes the next number", is_next)
    proved require kept_is_next

    only_own_ponds = ponds.all_changes(before.ponds, ((farm_id, _), _, pond) => {
      farm_id == tx.user_id and (pond is none or pond?.owner == farm_id)
    })

    kept_only_own_ponds = tx.keeps_rule("only its farmer changes a pond", only_own_ponds)
    proved require kept_only_own_ponds

    prices_stay = requests.all_changes(before.requests, (_, was, now) => {
      rules.keeps_confirmed_grades(inside(was), inside(now))
    })

    kept_prices_stay = tx.keeps_rule("confirmed grades and prices never change", prices_stay)
    proved require kept_prices_stay

    terms_stay = requests.all_changes(before.requests, (_, was, now) => {
      rules.keeps_terms(inside(was), inside(now)) and (was is none or now?.owner == was?.owner)
    })

    kept_terms_stay = tx.keeps_rule("what was asked for is never changed or erased", terms_stay)
    proved require kept_terms_stay

    in_order = requests.all_changes(before.requests, (_, was, now) => {
      rules.moves_in_order(inside(was), inside(now))
    })

    kept_in_order = tx.keeps_rule("a request's steps come in order", in_order)
    proved require kept_in_order

    by_right_side = requests.all_changes(before.requests, (_, was, now) => {
      status = inside(now)?.status else return true
      rules.may_set(
        inside(was)?.status,
        status,
        is_own: now?.owner == tx.user_id,
        is_buyer: is_buyer,
      )
    })

    kept_by_right_side =
      tx.keeps_rule("only its farmer asks, and only a buyer answers", by_right_side)
    proved require kept_by_right_side

    has_samples = requests.all_changes(before.requests, (_, was, now) => {
      asked = inside(now) else return true
      was is not none or (inside(ponds.get((tx.user_id, asked.pond_id)))?.samples.size else 0) >= 2
    })

    kept_has_samples = tx.keeps_rule("a request is for a pond with two samples", has_samples)
    proved require kept_has_samples

    history_stays = requests.all_changes(before.requests, (_, was, now) => {
      rules.keeps_history(inside(was), inside(now))
    })

    kept_history_stays = tx.keeps_rule("a request's history is never rewritten", history_stays)
    proved require kept_history_stays

    is_recorded = requests.all_changes(before.requests, (_, was, now) => {
      rules.records_step(
        inside(was),
        inside(now),
        by: names.get(tx.user_id) else "",
        by_id: tx.user_id,
        at: tx.now,
      )
    })

    kept_is_recorded = tx.keeps_rule("each step is added to the history", is_recorded)
    proved require kept_is_recorded

    in_time = requests.all_changes(before.requests, (_, was, now) => {
      rules.is_answered_in_time(inside(was), inside(now), tx.now)
    })

    kept_in_time = tx.keeps_rule("a request isn't answered once its week has ended", in_time)
    proved require kept_in_time

    has_ended = requests.all_changes(before.requests, (id, was, now) => {
      inside(now)?.status != :expired
        or (now?.owner == tx.user_id and not rules.is_surely_open(inside(was), tx.now))
        or before.is_left_behind(id)
    })

    kept_has_ended = tx.keeps_rule("a request doesn't expire early", has_ended)
    proved require kept_has_ended

    is_bound = requests.all_changes(before.requests, (_, was, now) => {
      rules.binds_buyer(inside(was), inside(now), is_own: now?.owner == tx.user_id, at: tx.now)
    })

    kept_is_bound = tx.keeps_rule("a buyer can't close a confirmed harvest early", is_bound)
    proved require kept_is_bound

    needs_farm = requests.all_changes(before.requests, (_, was, now) => {
      rules.leaves_weight_to_farm(inside(was), inside(now), is_own: now?.owner == tx.user_id)
    })

    kept_needs_farm = tx.keeps_rule("only its farm settles or undoes a weight", needs_farm)
    proved require kept_needs_farm

    is_whole = requests.all_changes(before.requests, (_, _, now) => {
      rules.accounts_for_each_kilo(inside(now))
    })

    kept_is_whole = tx.keeps_rule("each kilogram has a confirmed grade or a reason", is_whole)
    proved require kept_is_whole

    same_statement = requests.all_changes(before.requests, (_, was, now) => {
      rules.answers_recorded_statement(inside(was), inside(now))
    })

    kept_same_statement =
      tx.keeps_rule("a farm answers the statement that was recorded", same_statement)
    proved require kept_same_statement

    is_final = requests.all_changes(before.requests, (_, was, now) => {
      rules.keeps_accepted(inside(was), inside(now))
    })

    kept_is_final = tx.keeps_rule("an accepted statement never changes", is_final)
    proved require kept_is_final

    // The index `sold_crop` goes by crop numbers, so the rest keep those true to the pond.
    is_current = requests.all_changes(before.requests, (_, was, now) => {
      asked = inside(now) else return true
      was is not none or inside(ponds.get((tx.user_id, asked.pond_id)))?.crop == asked.crop
    })

    kept_is_current = tx.keeps_rule("a request is for the crop that's in its pond", is_current)
    proved require kept_is_current

    is_there = requests.all_changes(before.requests, (_, _, now) => {
      asked = inside(now) else return true
      asked.status is not :confirmed
        or inside(ponds.get((now?.owner else "", asked.pond_id)))?.crop == asked.crop
    })

    kept_is_there = tx.keeps_rule("a price is confirmed for a crop that's in its pond", is_there)
    proved require kept_is_there

    is_enabled = requests.all_changes(before.requests, (_, was, now) => {
      inside(was)?.status != :waiting
        or inside(now)?.status != :confirmed
        or tx.members.get(now?.owner else "")?.disabled != true
    })

    kept_is_enabled = tx.keeps_rule("a disabled farm's request isn't confirmed", is_enabled)
    proved require kept_is_enabled

    is_free = requests.all_changes(before.requests, (_, was, now) => {
      asked = inside(now) else return true
      was is not none
        or (before.expecting(tx.user_id, asked.pond_id, asked.crop, tx.now) is none
          and before.delivery(tx.user_id, asked.pond_id, asked.crop) is none)
    })

    kept_is_free = tx.keeps_rule("a crop that's spoken for isn't requested again", is_free)
    proved require kept_is_free

    starts_afresh = ponds.all_changes(before.ponds, (_, was, now) => {
      numbers_new_crop(inside(was), inside(now))
    })

    kept_starts_afresh =
      tx.keeps_rule("a new crop has the next number and no samples", starts_afresh)
    proved require kept_starts_afresh

    sets_aside = ponds.all_changes(before.ponds, (_, was, now) => {
      keeps_earlier_crop(inside(was), inside(now))
    })

    kept_sets_aside = tx.keeps_rule("the crop before a new one is kept as it was", sets_aside)
    proved require kept_sets_aside

    comes_back = ponds.all_changes(before.ponds, (_, was, now) => {
      restores_earlier_crop(inside(was), inside(now))
    })

    kept_comes_back = tx.keeps_rule("an undo brings back just what was kept", comes_back)
    proved require kept_comes_back

    crop_stays = ponds.all_changes(before.ponds, ((farm_id, id), was, now) => {
      crop = inside(was)?.crop else return true
      inside(now)?.crop == crop or before.expecting(farm_id, id, crop, tx.now) is none
    })

    kept_crop_stays = tx.keeps_rule("a crop stays in its pond while it's expected", crop_stays)
    proved require kept_crop_stays

    // These two don't go by the clock, so no request comes back to life if that's set back.
    leaves_none = ponds.all_changes(before.ponds, ((farm_id, id), was, now) => {
      crop = inside(was)?.crop else return true
      inside(now)?.crop == crop or not after.has_open_request(farm_id, id, crop, except: none)
    })

    kept_leaves_none = tx.keeps_rule("a crop that has gone leaves no request open", leaves_none)
    proved require kept_leaves_none

    is_alone = requests.all_changes(before.requests, (id, was, now) => {
      asked = inside(now) else return true
      was is not none
        or not after.has_open_request(tx.user_id, asked.pond_id, asked.crop, except: id)
    })

    kept_is_alone = tx.keeps_rule("a new request leaves no other open for its crop", is_alone)
    proved require kept_is_alone

    is_growing = ponds.all_changes(before.ponds, ((farm_id, id), was, now) => {
      crop = inside(was)?.crop else return true
      inside(now)?.crop != crop or before.delivery(farm_id, id, crop) is none
    })

    kept_is_growing = tx.keeps_rule("a crop that has been delivered isn't edited", is_growing)
    proved require kept_is_growing

    // The new crop may be the earlier one's shrimp typed in again, which would come back unsold.
    stays_sold = ponds.all_changes(before.ponds, ((farm_id, id), was, now) => {
      previous = inside(was) else return true
      pond = inside(now) else return true
      not is_undo(previous, pond) or before.delivery(farm_id, id, previous.crop) is none
    })

    kept_stays_sold = tx.keeps_rule("a crop that has a weight isn't undone", stays_sold)
    proved require kept_stays_sold
  }
}

fn is_undo(was: Pond, now: Pond) -> Bool { was.earlier?.crop == now.crop }

// Requests go by their crop's number, so an undone crop's is never given to another.
fn numbers_new_crop(was: Pond?, now: Pond?) -> Bool {
  pond = now else return true
  previous = was else return pond.crop == 1 and pond.samples.is_empty()
  if is_undo(previous, pond) { return pond.last_undone == previous.crop }
  is_next = pond.crop == max(previous.crop, previous.last_undone) + 1
  pond.last_undone == previous.last_undone
    and (pond.crop == previous.crop or (is_next and pond.samples.is_empty()))
}

fn keeps_earlier_crop(was: Pond?, now: Pond?) -> Bool {
  pond = now else return true
  previous = was else return pond.earlier is none
  if pond.crop == previous.crop { return pond.earlier == previous.earlier }
  if is_undo(previous, pond) { return pond.earlier is none }
  pond.earlier is some(kept)
    and kept.crop == previous.crop
    and kept.estimates == previous.estimates
    and kept.samples == previous.samples
}

fn restores_earlier_crop(was: Pond?, now: Pond?) -> Bool {
  pond = now else return true
  previous = was else return true
  not is_undo(previous, pond)
    or (pond.estimates == previous.earlier?.estimates
      and pond.samples == previous.earlier?.samples
      and pond.name == previous.name)
}

// The id of a request for this crop that's open in every time zone. The rules don't use access.stet
// for this or the next, since a mistake there would then be in the rules too.
fn State.expecting(self, farm_id: Str, pond_id: Str, crop: Int, at: Moment) -> Text? {
  claim if result is some(id) {
    is_open_in(@crop_request(id, farm_id, pond_id, crop), monday_number_at(at + 14h))
  }

  claim if result is none {
    every id: Text {
      not is_open_in(@crop_request(id, farm_id, pond_id, crop), monday_number_at(at + 14h))
    }
  }

  ids = @requests.all_with_key(it => it.open_crop, (pond_id, crop)).keys()
  prove every id: Text {
    if @crop_request(id, farm_id, pond_id, crop) is some(saved) and saved.status.is_open() {
      ids.has(id)
    }
  }

  for done, id in ids {
    invariant every i in 0..done {
      not is_open_in(@crop_request(ids[i], farm_id, pond_id, crop), monday_number_at(at + 14h))
    }

    stored = @requests.get(id)
    is_for_crop = inside(stored)?.pond_id == pond_id and inside(stored)?.crop == crop
    if stored?.owner == farm_id and is_for_crop and rules.is_surely_open(inside(stored), at) {
      return id
    }
  }

  none
}

// Whether this request is saved as waiting, though its crop has gone or has been requested again.
pub fn State.is_left_behind(self, id: Str) -> Bool {
  stored = @requests.get(id)
  asked = inside(stored) else return false
  if asked.status is not :waiting { return false }
  newest_first = @requests.all_with_key(it => it.crop, (asked.pond_id, asked.crop)).reversed()
  inside(@ponds.get((stored?.owner else "", asked.pond_id)))?.crop != asked.crop
    or newest_first.limit(1).keys().first() != id
}

// Whether a request for this crop is saved as waiting or confirmed, however long ago its week was.
fn State.has_open_request(self, farm_id: Str, pond_id: Str, crop: Int, except: Text?) -> Bool {
  claim result == any id: Text {
    id != except and @crop_request(id, farm_id, pond_id, crop)?.status.is_open() == true
  }

  ids = @requests.all_with_key(it => it.open_crop, (pond_id, crop)).keys()
  prove every id: Text {
    (ids.has(id) and @requests.row(id)?.owner == farm_id)
      == (@crop_request(id, farm_id, pond_id, crop)?.status.is_open() == true)
  }

  ids.any(id => id != except and @requests.get(id)?.owner == farm_id)
}

// The id of the request that has a weight for this crop, whether or not the farm has accepted it.
fn State.delivery(self, farm_id: Str, pond_id: Str, crop: Int) -> Text? {
  claim every id: Text {
    (result == id) == (@crop_request(id, farm_id, pond_id, crop)?.status.has_weight == true)
  }

  (id, stored) = try @requests.find(it => it.sold_crop, (pond_id, crop))
  if stored.owner == farm_id and inside(stored)?.status.has_weight == true { id } else { none }
}

// Only the rules and `is_left_behind` may use this, which a claim in main.stet checks.
fn inside<T: Copy + Owned>(stored: Private<T>?) -> T? {
  row = try stored
  row.read(private_rows.read_as(row.owner))
}

// What's saved, for claims.
pub spec fn State.request(self, id: Str) -> Request? { inside(@requests.row(id)) }

pub spec fn State.pond(self, farm_id: Str, id: Str) -> Pond? { inside(@ponds.row((farm_id, id))) }

// A change that does no more than this leaves no copy of a pond where a buyer could read it.
pub spec fn State.differs_only_in_ponds(self, was: State) -> Bool {
  identical(self, State { ..was, ponds: @ponds })
}

// The request with this id, if it's this farm's and for this crop.
pub spec fn State.crop_request(self, id: Str, farm_id: Str, pond_id: Str, crop: Int) -> Request? {
  saved = @request(id) else return none
  is_for_crop = saved.pond_id == pond_id and saved.crop == crop
  if @requests.row(id)?.owner == farm_id and is_for_crop { saved } else { none }
}

// If `inside` lost a row, the rules would let anything be done to it. These are lemmas because a
// claim on `inside` itself makes their proofs far slower.
pub proof fn rules_see_every_request(owner: Text, saved: Request) {
  claim inside(some(Private(owner, saved))) is some(found) and identical(found, saved)
}

pub proof fn rules_see_every_pond(owner: Text, saved: Pond) {
  claim inside(some(Private(owner, saved))) is some(found) and identical(found, saved)
}
