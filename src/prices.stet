// The packing house's price list, which everyone who is signed in may read.
import server/backend { User }
import ../share/grades { Ladder }
import ./state { State }

// `previous` is the list that this one replaced.
pub data Prices { ladder: Ladder, posted_at: Moment, previous: Ladder? }

// Gives none until the first list is posted.
export query current(_user: User, db: State) -> Prices? {
  newest = db.price_lists.all().reversed().limit(2).values()
  latest = try newest.first()
  Prices { ladder: latest.ladder, posted_at: latest.posted_at, previous: newest.get(1)?.ladder }
}
