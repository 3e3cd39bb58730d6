// Who may do what. Queries and mutations get their rows from these functions, and don't test the
// user themselves.
import calls
import time
import server/backend { User }
import server/members { Members }
import server/private_rows { Private }
import ../share/crop { CropNumber }
import ./calendar { day_number, monday_number }
import ./request { is_open_in, Request, Status }
import ./roles { Role }
import ./state { Pond, State }

// An admin is a buyer too.
pub fn is_buyer(user: User) -> Bool { user.role >= Role.buyer.rank() }

pub fn is_admin(user: User) -> Bool { user.role >= Role.admin.rank() }

pub fn check_buyer(user: User) {
  if not is_buyer(user) {
    fail calls.forbidden("Only the packing house's buyers can do that.")
  }
}

pub fn check_farmer(user: User) {
  if is_buyer(user) { fail not_for_buyers() }
}

pub fn not_for_buyers() -> calls.CallError {
  calls.forbidden("Ponds are private to the farms that have them.")
}

// ## Ponds

// This is the only way to look inside a pond, and so to reach a feed cost.
pub fn read_pond(user: User, stored: Private<Pond>) -> Pond? {
  claim (result is not none) == (stored.owner == user.id)

  stored.read(private_rows.read_as(user.id))
}

// The user's own ponds, by id.
pub fn ponds(db: State, user: User) -> Map<Text, Pond> {
  claim succeeds == not is_buyer(user)
  claim if fails {
    fails calls.CallError(refusal) and identical(refusal, not_for_buyers())
  }

  claim if succeeds {
    every id, own in result { identical(db.pond(user.id, id), some(own)) }
  }

  check_farmer(user)
  var found = Map<Text, Pond>()
  for row in db.ponds.all().under(user.id) {
    if read_pond(user, row.value()) is some(own) { found[row.key().1] = own }
  }

  found
}

// Another farm's pond is refused just as a missing one is.
pub fn pond(db: State, user: User, id: Str) -> Pond {
  claim succeeds == (not is_buyer(user) and db.ponds.row((user.id, id))?.owner == user.id)
  claim if succeeds { identical(db.pond(user.id, id), some(result)) }

  check_farmer(user)
  if db.ponds.get((user.id, id)) is some(stored) and read_pond(user, stored) is some(own) {
    return own
  }

  fail calls.not_found("You don't have that pond. It may have been removed.")
}

// ## Requests

pub data FarmRequest { id: Text, farm_id: Text, request: Request }

// This is the only way for a query to look inside a request.
pub fn read_request(user: User, id: Str, stored: Private<Request>) -> FarmRequest? {
  claim (result is not none) == (stored.owner == user.id or user.role >= Role.buyer.rank())

  if stored.owner != user.id and not is_buyer(user) { return none }
  FarmRequest {
    id,
    farm_id: stored.owner,
    request: try stored.read(private_rows.read_as(stored.owner)),
  }
}

pub fn find_request(db: State, user: User, id: Str) -> FarmRequest? {
  claim (result is not none)
    == (db.requests.row(id) is some(stored) and (stored.owner == user.id or is_buyer(user)))
  claim if result is some(found) {
    found.id == id
      and identical(db.requests.row(id), some(Private(found.farm_id, found.request)))
      and identical(db.request(id), some(found.request))
  }

  read_request(user, id, try db.requests.get(id))
}

pub fn request(db: State, user: User, id: Str) -> FarmRequest {
  find_request(db, user, id) else fail calls.not_found("There's no such request.")
}

// A buyer gets every farm's requests, and a farmer their own, oldest first. Some that were saved as
// waiting may have expired since, so `unsettled_only` only saves work. This gives ids because the
// requests themselves may not all fit in one call's memory.
pub fn request_ids(db: State, user: User, unsettled_only: Bool) -> List<Text> {
  if not is_buyer(user) {
    db.requests.all_with_key(it => it.farm, user.id).keys()
  } else if unsettled_only {
    db.requests.all_with_key(it => it.is_settled, false).keys()
  } else {
    db.requests.all().keys()
  }
}

// Every farm's requests for this week that have a statement, accepted or not.
pub fn weighed_ids(db: State, user: User, monday: time.Date) -> List<Text> {
  check_buyer(user)
  db.requests.all_with_key(it => it.weighed_week, monday).keys()
}

// The user's request that's confirmed or weighed for one of their crops.
pub fn sale(db: State, user: User, pond_id: Str, crop: CropNumber) -> FarmRequest? {
  claim if result is some(found) {
    db.crop_request(found.id, user.id, pond_id, crop) is some(saved)
      and identical(saved, found.request)
      and saved.status.is_sold()
  }

  claim every id: Text {
    if db.crop_request(id, user.id, pond_id, crop)?.status.is_sold() == true { result?.id == id }
  }

  (id, stored) = try db.requests.find(it => it.sold_crop, (pond_id, crop))
  if stored.owner == user.id { read_request(user, id, stored) } else { none }
}

// The user's newest request that's waiting or confirmed for one of their crops. In an earlier
// release's data, it needn't be their latest.
pub fn open_request(
  db: State,
  user: User,
  pond_id: Str,
  crop: CropNumber,
  today: time.Date,
) -> FarmRequest? {
  claim if result is some(found) {
    is_open_in(db.crop_request(found.id, user.id, pond_id, crop), monday_number(today))
  }

  claim if result is none {
    every id: Text {
      not is_open_in(db.crop_request(id, user.id, pond_id, crop), monday_number(today))
    }
  }

  ids = db.requests.all_with_key(it => it.open_crop, (pond_id, crop)).reversed().keys()
  prove every id: Text {
    if db.crop_request(id, user.id, pond_id, crop) is some(saved) and saved.status.is_open() {
      ids.has(id)
    }
  }

  for done, id in ids {
    invariant every i in 0..done {
      not is_open_in(db.crop_request(ids[i], user.id, pond_id, crop), monday_number(today))
    }

    if if_open(db, user, id, pond_id, crop, today) is some(found) { return found }
  }

  none
}

fn if_open(
  db: State,
  user: User,
  id: Str,
  pond_id: Str,
  crop: CropNumber,
  today: time.Date,
) -> FarmRequest? {
  claim (result is not none)
    == is_open_in(db.crop_request(id, user.id, pond_id, crop), monday_number(today))
  claim if result is some(found) { found.id == id }

  found = try find_request(db, user, id)
  is_for_crop =
    found.farm_id == user.id and found.request.pond_id == pond_id and found.request.crop == crop
  if is_for_crop and found.request.status_on(today).is_open() { found } else { none }
}

// The user's latest request for one of their crops.
pub fn latest_request(db: State, user: User, pond_id: Str, crop: CropNumber) -> FarmRequest? {
  newest_first = db.requests.all_with_key(it => it.crop, (pond_id, crop)).reversed()
  id = try newest_first.limit(1).keys().first()
  found = try find_request(db, user, id)
  if found.farm_id == user.id { found } else { none }
}

// Whether the request's pond still has its crop. That's all that this tells of the pond.
pub fn is_in_pond(db: State, found: FarmRequest) -> Bool {
  claim result == (db.pond(found.farm_id, found.request.pond_id)?.crop == found.request.crop)

  stored = db.ponds.get((found.farm_id, found.request.pond_id)) else return false
  stored.read(private_rows.read_as(stored.owner))?.crop == found.request.crop
}

fn is_farm_disabled(accounts: Members, found: FarmRequest) -> Bool {
  accounts.get(found.farm_id)?.disabled == true
}

// Whether the buyers' plans should count this request as waiting for a price.
pub fn counts_as_waiting(accounts: Members, found: FarmRequest, today: time.Date) -> Bool {
  found.request.status_on(today) is :waiting and not is_farm_disabled(accounts, found)
}

pub fn is_own(user: User, found: FarmRequest) -> Bool { found.farm_id == user.id }

pub fn own_pond_id(user: User, found: FarmRequest) -> Text? {
  if found.farm_id == user.id { found.request.pond_id } else { none }
}

// ## Steps

pub type Action = withdraw | decline | call_off | confirm | weigh | deny_delivery | dispute | accept

// What a step depends on, apart from the user and the request itself.
pub data Situation { today: time.Date, is_own_crop_in_pond: Bool, is_farm_disabled: Bool }

pub fn situation(
  db: State,
  accounts: Members,
  user: User,
  found: FarmRequest,
  today: time.Date,
) -> Situation {
  Situation {
    today,
    is_own_crop_in_pond: found.farm_id == user.id and is_in_pond(db, found),
    is_farm_disabled: is_farm_disabled(accounts, found),
  }
}

// The situation of a request for the crop that's in the user's own pond. It needs no lookup, since
// that crop is there, and a farm that's disabled can't sign in.
pub fn situation_in_own_pond(today: time.Date) -> Situation {
  Situation { today, is_own_crop_in_pond: true, is_farm_disabled: false }
}

// The request with this id, if the user may take this step in it today. All that deals.stet
// checks after this is what was entered, and that the screen wasn't out of date.
pub fn request_for_step(
  db: State,
  accounts: Members,
  user: User,
  id: Str,
  action: Action,
  today: time.Date,
) -> FarmRequest {
  // This comes first so that a farmer is told that the step is a buyer's, whatever id they send.
  if action is :confirm | :decline | :weigh { check_buyer(user) }
  found = request(db, user, id)
  if refusal(user, found, action, situation(db, accounts, user, found, today)) is some(reason) {
    fail calls.forbidden(reason)
  }

  // A request expires when its crop goes, so no buyer should get this. The proof of the store's
  // rule needs it, and it can't be in `refusal`, since a buyer's page mustn't depend on a pond.
  if action is :confirm and not is_in_pond(db, found) {
    fail calls.forbidden("That crop is no longer in its pond.")
  }

  found
}

// The steps that the page offers.
pub fn actions(user: User, found: FarmRequest, current: Situation) -> List<Action> {
  Action.all.filter(action => refusal(user, found, action, current) is none)
}

// Whether the request would be waiting for a price, if its farm weren't disabled.
pub fn is_on_hold(found: FarmRequest, current: Situation) -> Bool {
  found.request.status_on(current.today) is :waiting and current.is_farm_disabled
}

// Where a request's week is, compared with today.
type Timing = ahead | this_week | past

// Returns why the user may not do this to a request that they can see, or none if they may.
fn refusal(user: User, found: FarmRequest, action: Action, current: Situation) -> Str? {
  claim (result is none) == is_allowed(user, found, action, current)

  Situation { today, is_own_crop_in_pond, is_farm_disabled: is_disabled } = current
  (week, monday) = (found.request.week(), today.monday())
  timing: Timing = if week > monday { :ahead } else if week == monday { :this_week } else { :past }
  status = found.request.status_on(today)
  reason_against(action, is_own(user, found), status, timing, is_own_crop_in_pond, is_disabled)
}

// The first row that matches wins. A request that isn't the user's own is one that they see as a
// buyer.
table reason_against(
  action: Action,
  is_own: Bool,
  status: Status,
  timing: Timing,
  is_own_crop_in_pond: Bool,
  is_farm_disabled: Bool,
) -> Str? {
  :withdraw                             | false | _                                    | _                    | _     | _    => "Only the farm can withdraw it."
  :deny_delivery or :dispute or :accept | false | _                                    | _                    | _     | _    => "Only the farm can answer a weight."
  :confirm or :decline or :weigh        | true  | _                                    | _                    | _     | _    => "You can't answer your own request."
  :confirm                              | _     | :waiting                             | _                    | _     | true => "This farm is disabled."
  :withdraw or :confirm or :decline     | _     | :waiting                             | _                    | _     | _    => none
  :weigh                                | _     | :confirmed                           | :ahead               | _     | _    => "Its week hasn't begun yet."
  :weigh                                | _     | :confirmed or :awaiting or :disputed | _                    | _     | _    => none
  :dispute                              | _     | :awaiting                            | _                    | _     | _    => none
  :deny_delivery                        | _     | :awaiting or :disputed               | _                    | false | _    => "This pond has since been restocked or removed. You can still dispute the weight."
  :deny_delivery or :accept             | _     | :awaiting or :disputed               | _                    | _     | _    => none
  :deny_delivery or :dispute or :accept | _     | :confirmed                           | _                    | _     | _    => "There's no weight to answer."
  :call_off                             | true  | :confirmed                           | _                    | _     | _    => none
  :call_off                             | false | :confirmed                           | :past                | _     | _    => none
  :call_off                             | false | :confirmed                           | _                    | _     | _    => "The price holds until its week ends."
  _                                     | _     | :expired                             | :ahead or :this_week | _     | _    => "This request has expired."
  _                                     | _     | _                                    | _                    | _     | _    => too_late_or_soon(status)
}

// A buyer can't get out of a confirmed price while the farm could still deliver.
claim every action: Action {
  every timing: Timing {
    action is :weigh or timing is :past or every is_in_pond: Bool {
      every is_disabled: Bool {
        reason_against(action, false, :confirmed, timing, is_in_pond, is_disabled) is not none
      }
    }
  }
}

table too_late_or_soon(status: Status) -> Str {
  :waiting   => "No price has been confirmed yet."
  :confirmed => "A price has already been confirmed."
  :awaiting  => "A weight has been recorded, and awaits the farm."
  :disputed  => "The farm has disputed the weight."
  :accepted  => "The farm has accepted the weight, so it's final."
  :declined  => "This request has been declined."
  :withdrawn => "The farm has withdrawn this request."
  :expired   => "The week of this request has passed."
  :canceled  => "This harvest has been called off."
}

// The claims go by this, which is written apart from the table so that they can't share a slip.
pub spec fn is_allowed(user: User, found: FarmRequest, action: Action, current: Situation) -> Bool {
  today = current.today
  (is_own, status) = (found.farm_id == user.id, found.request.status)
  days_until = day_number(found.request.terms.projection.week) - monday_number(today)
  (has_begun, has_ended) = (days_until <= 0, days_until < 0)
  is_unsettled = status is :awaiting | :disputed
  match action {
    :withdraw => is_own and status is :waiting and not has_ended
    :decline => not is_own and status is :waiting and not has_ended
    :confirm => not is_own and status is :waiting and not has_ended and not current.is_farm_disabled
    :call_off => status is :confirmed and (is_own or has_ended)
    :weigh => not is_own and (is_unsettled or (status is :confirmed and has_begun))
    :dispute => is_own and status is :awaiting
    :accept => is_own and is_unsettled
    :deny_delivery => is_own and is_unsettled and current.is_own_crop_in_pond
  }
}
