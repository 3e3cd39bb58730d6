// Harvest requests as the page shows them, to their farm and to buyers alike.
import time
import server/backend { User }
import ../share/units { Price }
import ./access { Action, FarmRequest }
import ./account
import ./request { Status, Step, Terms }
import ./state { State }

// The part of a request that can change, and so what a decision about it depends on.
pub data Standing { key id: Text, status: Status, price: Price? }

// `actions` are those that the user may take.
pub data Harvest {
  standing: Standing,
  farm: Text,
  terms: Terms,
  history: List<Step>,
  actions: List<Action>,
}

pub fn standing_of(found: FarmRequest, today: time.Date) -> Standing {
  Standing { id: found.id, status: found.request.status_on(today), price: found.request.price }
}

pub fn shown(db: State, user: User, found: FarmRequest, today: time.Date) -> Harvest {
  Harvest {
    standing: standing_of(found, today),
    farm: account.name_of(db, found.farm_id),
    terms: found.request.terms,
    history: found.request.history,
    actions: Action.all.filter(action => access.refusal(user, found, action, today) is none),
  }
}
