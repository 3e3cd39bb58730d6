// What the server saves, and the rules that it follows. Rows are held in memory, and each change is
// synced to a log on disk before the reply is sent.
import time
import server/members
import server/private_rows { Private }
import server/saved_state
import server/store
import ../share/crop { CropNumber, Estimates, PondName, Samples }
import ../share/grades { Ladder }
import ./request { Request }
import ./roles { Role }
import ./rules/lookups { inside }
import ./rules/pond_rules
import ./rules/request_rules

// A form shows the message that follows each `where`.
pub type UserName = Text
  where not it.is_blank() and it.char_count() <= 100, "Enter a name of up to 100 characters."

pub data PriceList { ladder: Ladder, posted_at: Moment } where ladder.rises_at_each_grade()

// `earlier` is the crop that an undo would bring back, and `last_undone` is the number of the last
// one that an undo took away.
pub data Pond {
  name: PondName,
  estimates: Estimates,
  crop: CropNumber = 1,
  samples: Samples = [],
  earlier: EarlierCrop? = none,
  last_undone: CropNumber = 0,
} where earlier is none or ((earlier?.crop else 0) < crop and last_undone < crop)

// What a pond had just before a new crop was started in it.
pub data EarlierCrop {
  crop: CropNumber,
  estimates: Estimates,
  samples: Samples,
  replaced_on: time.Date,
}

pub data RequestIndexes {
  farm: store.Index<Text>,
  is_settled: store.Index<Bool>,
  weighed_week: store.Index<time.Date>,
  crop: store.Index<(Text, CropNumber)>,
  open_crop: store.Index<(Text, CropNumber)>,
  sold_crop: store.Index<(Text, CropNumber)>,
}

pub RequestIndexes is store.Indexes<Text, Private<Request>> {
  fn add_keys(edit self, _id: Text, stored: Private<Request>) {
    @farm.add(stored.owner)
    saved = stored.read_for_index(@crop)
    @is_settled.add(saved.status.is_settled)
    if saved.status.has_weight { @weighed_week.add(saved.week()) }
    @crop.add((saved.pond_id, saved.crop))
    if saved.status.is_open() { @open_crop.add((saved.pond_id, saved.crop)) }

    // The store refuses a second row with this key, so a crop is never sold twice.
    if saved.status.is_sold() { @sold_crop.add_unique((saved.pond_id, saved.crop)) }
  }
}

pub type State {
  // By user id. A farmer's name is their farm's.
  pub names: store.Table<Text, UserName> = store.Table(),

  // Numbered from 1. The last one is in force.
  pub price_lists: store.Table<Int, PriceList> = store.Table(),

  // By farm and id.
  pub ponds: store.Table<(Text, Text), Private<Pond>> = store.Table(),

  // By id. Each is owned by the farm that made it.
  pub requests: store.Table<Text, Private<Request>, store.InMemory, RequestIndexes> = store.Table(),
}

pub State is store.Tables

pub const database = saved_state.Database<State>.new()

// Users sign in with an email address that they've shown is theirs. Their session is in a cookie.
pub const store_options: saved_state.Options = saved_state.Options {
  members: members.Options {
    token_transport: :cookie,
    names: :confirmed_emails,
    // So that an admin who leaves can be removed by another. Any admin can then demote or disable
    // the rest.
    top_role: Role.admin.rank(),
  },
}

pub State is saved_state.Stored {
  keeps_members = true
  keeps_jobs = true
  staff_role = Role.buyer.rank()  // The lowest rank for an export that takes `Staff`.

  // This runs after every change, whichever mutation, job or sign-up made it. The rules for ponds
  // and requests are in src/rules/, where each function is named for its rule in NOTES.md.
  //
  // A rule ends in two lines. `keeps_rule` tests it as the server runs, and nothing is saved if
  // it's broken. `proved require` never runs, but has `stet prove` show that no change could break
  // it. Stet only passes those in src/rules/ on to each change while this function has one too.
  fn rules(before: State, after: State, edit tx: saved_state.Tx) {
    // A new table won't compile until it's listed here. Give it a rule too.
    State { names, price_lists, ponds: _, requests: _ } = after

    // This one is only tested as the server runs.
    only_own_name = names.all_changes(before.names, (member_id, _, _) => member_id == tx.user_id)
    is_buyer = tx.role >= Role.buyer.rank()
    tx.guard_rule("only a buyer can set someone else's name", only_own_name or is_buyer)

    // Price lists
    only_buyers_post = is_buyer or price_lists.all_changes(before.price_lists, (_, _, _) => false)
    kept_only_buyers_post = tx.keeps_rule("only a buyer posts prices", only_buyers_post)
    proved require kept_only_buyers_post

    lists_stay = price_lists.all_old_rows(before.price_lists, _ => false)
    kept_lists_stay = tx.keeps_rule("a posted price list is never rewritten", lists_stay)
    proved require kept_lists_stay

    is_next = price_lists.all_changes(before.price_lists, (number, _, _) => {
      before.price_lists.size() < number <= price_lists.size()
    })

    kept_is_next = tx.keeps_rule("a new price list takes the next number", is_next)
    proved require kept_is_next

    pond_rules.roles(before, after, edit tx)
    pond_rules.one_sale(before, after, edit tx)
    pond_rules.undo(before, after, edit tx)

    request_rules.confirmed_prices(before, after, edit tx)
    request_rules.steps(before, after, edit tx)
    request_rules.two_samples(before, after, edit tx)
    request_rules.history(before, after, edit tx)
    request_rules.deadlines(before, after, edit tx)
    request_rules.weights(before, after, edit tx)
    request_rules.totals(before, after, edit tx)
    request_rules.one_sale(before, after, edit tx)
  }
}

// ## What's saved, for claims

pub spec fn State.request(self, id: Str) -> Request? { inside(@requests.row(id)) }

pub spec fn State.pond(self, farm_id: Str, id: Str) -> Pond? { inside(@ponds.row((farm_id, id))) }

// A change that does no more than this leaves no copy of a pond where a buyer could read it.
pub spec fn State.differs_only_in_ponds(self, was: State) -> Bool {
  identical(self, State { ..was, ponds: @ponds })
}

// The request with this id, if it's this farm's and for this crop.
pub spec fn State.crop_request(
  self,
  id: Str,
  farm_id: Str,
  pond_id: Str,
  crop: CropNumber,
) -> Request? {
  saved = @request(id) else return none
  is_for_crop = saved.pond_id == pond_id and saved.crop == crop
  if @requests.row(id)?.owner == farm_id and is_for_crop { saved } else { none }
}
