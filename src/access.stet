// Who may do what. Queries and mutations get their rows from these functions, and don't test the
// user themselves.
import calls
import server/backend { User }
import server/private_rows { Private }
import ./roles { Role }
import ./state { Pond, State }

// An admin is a buyer too.
pub fn is_buyer(user: User) -> Bool { user.role >= Role.buyer.rank() }

pub fn is_admin(user: User) -> Bool { user.role >= Role.admin.rank() }

pub fn check_buyer(user: User) {
  if not is_buyer(user) {
    fail calls.forbidden("Only the packing house's buyers can do that.")
  }
}

pub fn check_farmer(user: User) {
  if is_buyer(user) {
    fail calls.forbidden("Ponds are private to the farms that have them.")
  }
}

// ## Ponds

// This is the only way to look inside a pond, and so to reach a feed cost.
pub fn read_pond(user: User, stored: Private<Pond>) -> Pond? {
  claim (result is not none) == (stored.owner == user.id)

  stored.read(private_rows.read_as(user.id))
}

// The user's own ponds, by id.
pub fn ponds(db: State, user: User) -> Map<Text, Pond> {
  check_farmer(user)
  var found = Map<Text, Pond>()
  for row in db.ponds.all().under(user.id) {
    if read_pond(user, row.value()) is some(own) { found[row.key().1] = own }
  }

  found
}

// Another farm's pond is refused just as a missing one is.
pub fn pond(db: State, user: User, id: Str) -> Pond {
  check_farmer(user)
  if db.ponds.get((user.id, id)) is some(stored) and read_pond(user, stored) is some(own) {
    return own
  }

  fail calls.not_found("You don't have that pond. It may have been removed.")
}
