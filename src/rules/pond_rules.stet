// The store's rules for each pond that a change touches, which `State.rules` runs. `was` is none
// for a new pond, and `now` for one that's removed.
import server/saved_state { Tx }
import ../state { Pond, State }
import ./lookups { has_open_request, inside, surely_open_request, weighed_request }

// ## Roles

pub fn roles(before: State, after: State, edit tx: Tx) {
  only_own_ponds = after.ponds.all_changes(before.ponds, ((farm_id, _), _, pond) => {
    farm_id == tx.user_id and (pond is none or pond?.owner == farm_id)
  })

  kept_only_own_ponds = tx.keeps_rule("only its farmer changes a pond", only_own_ponds)
  proved require kept_only_own_ponds
}

// ## One sale

// Requests go by their crop's number, so these keep that true to the pond. The rest of this rule is
// in request_rules.stet.
pub fn one_sale(before: State, after: State, edit tx: Tx) {
  starts_afresh = after.ponds.all_changes(before.ponds, (_, was, now) => {
    numbers_new_crop(inside(was), inside(now))
  })

  kept_starts_afresh = tx.keeps_rule("a new crop has the next number and no samples", starts_afresh)
  proved require kept_starts_afresh

  crop_stays = after.ponds.all_changes(before.ponds, ((farm_id, id), was, now) => {
    crop = inside(was)?.crop else return true
    inside(now)?.crop == crop or surely_open_request(before, farm_id, id, crop, tx.now) is none
  })

  kept_crop_stays = tx.keeps_rule("a crop stays in its pond while it's expected", crop_stays)
  proved require kept_crop_stays

  // This doesn't go by the clock, so no request comes back to life if that's set back.
  leaves_none = after.ponds.all_changes(before.ponds, ((farm_id, id), was, now) => {
    crop = inside(was)?.crop else return true
    inside(now)?.crop == crop or not has_open_request(after, farm_id, id, crop, except: none)
  })

  kept_leaves_none = tx.keeps_rule("a crop that has gone leaves no request open", leaves_none)
  proved require kept_leaves_none

  is_growing = after.ponds.all_changes(before.ponds, ((farm_id, id), was, now) => {
    crop = inside(was)?.crop else return true
    inside(now)?.crop != crop or weighed_request(before, farm_id, id, crop) is none
  })

  kept_is_growing = tx.keeps_rule("a crop that has a weight isn't edited", is_growing)
  proved require kept_is_growing

  // The new crop may be the earlier one's shrimp typed in again, which would come back unsold.
  stays_sold = after.ponds.all_changes(before.ponds, ((farm_id, id), was, now) => {
    previous = inside(was) else return true
    pond = inside(now) else return true
    not is_undo(previous, pond) or weighed_request(before, farm_id, id, previous.crop) is none
  })

  kept_stays_sold = tx.keeps_rule("a crop that has a weight isn't undone", stays_sold)
  proved require kept_stays_sold
}

// An undone crop's number is never given to another.
fn numbers_new_crop(was: Pond?, now: Pond?) -> Bool {
  pond = now else return true
  previous = was else return pond.crop == 1 and pond.samples.is_empty()
  if is_undo(previous, pond) { return pond.last_undone == previous.crop }
  is_next = pond.crop == max(previous.crop, previous.last_undone) + 1
  pond.last_undone == previous.last_undone
    and (pond.crop == previous.crop or (is_next and pond.samples.is_empty()))
}

// ## Undo

pub fn undo(before: State, after: State, edit tx: Tx) {
  sets_aside = after.ponds.all_changes(before.ponds, (_, was, now) => {
    keeps_earlier_crop(inside(was), inside(now))
  })

  kept_sets_aside = tx.keeps_rule("the crop before a new one is kept as it was", sets_aside)
  proved require kept_sets_aside

  comes_back = after.ponds.all_changes(before.ponds, (_, was, now) => {
    restores_earlier_crop(inside(was), inside(now))
  })

  kept_comes_back = tx.keeps_rule("an undo brings back just what was kept", comes_back)
  proved require kept_comes_back
}

fn is_undo(was: Pond, now: Pond) -> Bool { was.earlier?.crop == now.crop }

fn keeps_earlier_crop(was: Pond?, now: Pond?) -> Bool {
  pond = now else return true
  previous = was else return pond.earlier is none
  if pond.crop == previous.crop { return pond.earlier == previous.earlier }
  if is_undo(previous, pond) { return pond.earlier is none }
  pond.earlier is some(kept)
    and kept.crop == previous.crop
    and kept.estimates == previous.estimates
    and kept.samples == previous.samples
}

fn restores_earlier_crop(was: Pond?, now: Pond?) -> Bool {
  pond = now else return true
  previous = was else return true
  not is_undo(previous, pond)
    or (pond.estimates == previous.earlier?.estimates
      and pond.samples == previous.earlier?.samples
      and pond.name == previous.name)
}
