// A farmer's own ponds.
import calls
import time
import unicode
import server/backend { Now, ServerZone, Tx, User }
import server/private_rows { Private }
import ../share/crop { Estimates, PondName, Sample }
import ./access
import ./calendar
import ./forecast { Facts, Outlook }
import ./prices
import ./state { Pond, State }

const max_ponds = 200

// What the form for a pond has.
pub data Details { name: PondName, estimates: Estimates }

pub data PondReport { key id: Text, details: Details, samples: List<Sample>, outlook: Outlook }

pub data Farm { today: time.Date, ponds: List<PondReport> }

fn details_of(pond: Pond) -> Details { Details { name: pond.name, estimates: pond.estimates } }

fn report(db: State, id: Str, pond: Pond, today: time.Date) -> PondReport {
  facts = Facts {
    samples: pond.samples,
    estimates: pond.estimates,
    ladder: prices.ladder_in(db),
    today,
  }

  PondReport {
    id,
    details: details_of(pond),
    samples: pond.samples,
    outlook: forecast.outlook(facts),
  }
}

// Gives the ponds in the order that they were added.
export query list(user: User, db: State, now: Now, zone: ServerZone) -> Farm {
  today = calendar.today(now, zone)
  Farm { today, ponds: access.ponds(db, user).map((id, pond) => report(db, id, pond, today)) }
}

export mutation add(
  user: User,
  edit db: State,
  edit tx: Tx,
  now: Now,
  zone: ServerZone,
  details: Details,
) -> Text {
  if access.ponds(db, user).size >= max_ponds {
    fail calls.invalid("A farm can have up to {max_ponds} ponds.")
  }

  id = tx.new_id()
  check_name_is_free(db, user, id, details.name)
  calendar.check_recent(
    details.estimates.stock.counted_on,
    calendar.today(now, zone),
    "estimates.stock.counted_on",
  )
  save(edit db, user, id, Pond { name: details.name, estimates: details.estimates })
  id
}

// The buyer tells a farm's ponds apart by their names.
fn check_name_is_free(db: State, user: User, id: Str, name: Str) {
  is_taken = access.ponds(db, user).any((other_id, other) => {
    other_id != id and unicode.name_key(other.name) == unicode.name_key(name)
  })

  if is_taken {
    fail calls.invalid("You already have a pond with that name.", field: "name")
  }
}

fn save(edit db: State, user: User, id: Str, take pond: Pond) {
  db.ponds.put((user.id, id), Private(user.id, pond))
}
