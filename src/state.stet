// What the server saves, and the rules that it follows. Rows are held in memory, and each change is
// synced to a log on disk before the reply is sent.
import server/members
import server/private_rows { Private }
import server/saved_state
import server/store
import ../share/crop { Estimates, PondName, Samples }
import ../share/grades { Ladder }
import ./roles { Role }

// A form shows the message that follows each `where`.
pub type UserName = Text
  where not it.is_blank() and it.char_count() <= 100, "Enter a name of up to 100 characters."

pub data PriceList { ladder: Ladder, posted_at: Moment }

pub data Pond { name: PondName, estimates: Estimates, samples: Samples = [] }

pub type State {
  // By user id. A farmer's name is their farm's.
  pub names: store.Table<Text, UserName> = store.Table(),

  // Numbered from 1. The last one is in force.
  pub price_lists: store.Table<Int, PriceList> = store.Table(),

  // By farm and id.
  pub ponds: store.Table<(Text, Text), Private<Pond>> = store.Table(),
}

pub State is store.Tables

pub const database = saved_state.Database<State>.new()

// Users sign in with an email address that they've shown is theirs. Their session is in a cookie.
pub const store_options: saved_state.Options = saved_state.Options {
  members: members.Options {
    token_transport: :cookie,
    names: :confirmed_emails,
    // So that an admin who leaves can be removed by another. Any admin can then demote or disable
    // the rest.
    top_role: Role.admin.rank(),
  },
}

pub State is saved_state.Stored {
  keeps_members = true
  keeps_jobs = true
  staff_role = Role.buyer.rank()  // The lowest rank for an export that takes `Staff`.

  // This runs after every change, whichever mutation, job or sign-up made it. If a rule is broken,
  // nothing is saved.
  fn rules(before: State, after: State, edit tx: saved_state.Tx) {
    // A new table won't compile until it's listed here. Give it a rule, or write `name: _`.
    State { names, price_lists, ponds } = after
    is_buyer = tx.role >= Role.buyer.rank()

    only_own_name = names.all_changes(before.names, (member_id, _, _) => member_id == tx.user_id)
    tx.guard_rule("only a buyer can set someone else's name", only_own_name or is_buyer)

    only_buyers_post = is_buyer or price_lists.all_changes(before.price_lists, (_, _, _) => false)
    kept_only_buyers_post = tx.keeps_rule("only a buyer posts prices", only_buyers_post)
    proved require kept_only_buyers_post

    lists_stay = price_lists.all_old_rows(before.price_lists, _ => false)
    kept_lists_stay = tx.keeps_rule("a posted price list is never rewritten", lists_stay)
    proved require kept_lists_stay

    only_own_ponds = ponds.all_changes(before.ponds, ((farm_id, _), _, pond) => {
      farm_id == tx.user_id and (pond is none or pond?.owner == farm_id)
    })

    kept_only_own_ponds = tx.keeps_rule("only its farmer changes a pond", only_own_ponds)
    proved require kept_only_own_ponds
  }
}
