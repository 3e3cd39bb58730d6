// Who may do what. Queries and mutations get their rows from these functions, and don't test the
// user themselves.
import calls
import server/backend { User }
import ./roles { Role }

// An admin is a buyer too.
pub fn is_buyer(user: User) -> Bool { user.role >= Role.buyer.rank() }

pub fn is_admin(user: User) -> Bool { user.role >= Role.admin.rank() }

pub fn check_buyer(user: User) {
  if not is_buyer(user) {
    fail calls.forbidden("Only the packing house's buyers can do that.")
  }
}
