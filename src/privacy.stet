// Proves that no query's reply depends on a pond that isn't the user's, and so on its feed cost.
// Nothing calls this code. main.stet imports it so that it's proved.
import calls { CallError }
import error
import extra/data_table
import server/backend { Now, ServerZone, User }
import server/members { Members }
import server/private_rows { Private }
import ../share/shelf { Shelf }
import ./account { Me }
import ./harvests { Harvest }
import ./intake { IntakeWeek }
import ./ponds
import ./prices { Prices, Sheet }
import ./reports { Farm, PondReport }
import ./state { Pond, State }

// Every query that takes the State or gets it from `database`, with its parameters. Add a case for
// each new one.
pub type Query =
  | me
  | prices
  | prices_to_edit
  | harvests(Shelf, data_table.Query)
  | harvest(id: Text)
  | waiting_count
  | intake
  | ponds
  | pond(id: Text)

type Reply =
  | me(Me)
  | prices(Prices?)
  | sheet(Sheet)
  | harvests(data_table.ServerPage<Harvest>)
  | harvest(Harvest)
  | count(Int)
  | intake(List<IntakeWeek>)
  | farm(Farm)
  | pond(PondReport)
  | refused(CallError)
  | failed(error.Error)

fn reply_to(
  query: Query,
  user: User,
  db: State,
  accounts: Members,
  now: Now,
  zone: ServerZone,
) -> Reply {
  match query {
    :me => :me(account.me(user, db))
    :prices => :prices(prices.current(user, db))
    :prices_to_edit => :sheet(prices.to_edit(user, db))
    :harvests(shelf, wanted) => :harvests(harvests.list(user, db, now, zone, shelf, wanted))
    :harvest(id) => :harvest(harvests.one_in(db, accounts, user, now, zone, id))
    :waiting_count => :count(harvests.waiting_count_in(db, accounts, user, now, zone))
    :intake => :intake(intake.by_week_in(db, accounts, user, now, zone))
    :ponds => :farm(ponds.list(user, db, now, zone))
    :pond(id) => :pond(ponds.one(user, db, now, zone, id))
  } catch failure {
    match failure {
      CallError(refusal) => :refused(refusal)
      error.Error(fault) => :failed(fault)
    }
  }
}

// Adding, changing or removing a pond makes no difference to any reply or refusal, unless the user
// is its farmer. A proof can't compare two walks of the table, so this leaves out a farmer's own
// list of ponds, which claims instead that each report in it is on one of theirs.
pub fn hidden_pond_changes_no_reply(
  edit db: State,
  accounts: Members,
  user: User,
  now: Now,
  zone: ServerZone,
  query: Query,
  farm_id: Text,
  pond_id: Text,
  other: Pond?,
) -> ProofOnly<Bool> fails nothing {
  claim result

  // A farmer's rank is 0. This doesn't ask access.stet, or it would share a mistake there.
  is_farmer = user.role < 1
  if is_farmer and (farm_id == user.id or query is :ponds) { return proof_only(true) }

  // A buyer who used to farm can still answer their own weights, so a request's own screen goes by
  // whether its crop is still in their pond. The next claim covers that.
  if farm_id == user.id and query is :harvest(_) { return proof_only(true) }

  before = reply_to(query, user, db, accounts, now, zone)
  if other is some(pond) {
    db.ponds.put((farm_id, pond_id), Private(farm_id, pond))
  } else {
    db.ponds.remove((farm_id, pond_id))
  }

  after = reply_to(query, user, db, accounts, now, zone)
  proof_only(identical(before, after))
}

// A request's own screen goes by nothing in a pond but the number of its crop.
pub fn same_crop_changes_no_harvest(
  edit db: State,
  accounts: Members,
  user: User,
  now: Now,
  zone: ServerZone,
  id: Text,
  pond_id: Text,
  other: Pond,
) -> ProofOnly<Bool> fails nothing {
  claim result

  spec was = db
  before = reply_to(:harvest(id), user, db, accounts, now, zone)
  ponds.save(edit db, user, pond_id, other)
  spec is_same_crop = was.pond(user.id, pond_id)?.crop == other.crop
  prove every own_id: Text {
    if is_same_crop {
      db.pond(user.id, own_id)?.crop == was.pond(user.id, own_id)?.crop
    }
  }

  after = reply_to(:harvest(id), user, db, accounts, now, zone)
  proof_only(not is_same_crop or identical(before, after))
}
