// The packing house's price list, which everyone who is signed in may read.
import calls { Edit }
import unicode
import server/backend { Now, User }
import ../share/grades { Grade, Ladder, max_grades }
import ./access
import ./state { PriceList, State }

// Lists are numbered from 1, and `previous` is the list that this one replaced.
pub data Prices { number: Int, ladder: Ladder, posted_at: Moment, previous: Ladder? }

// Gives none until the first list is posted.
export query current(_user: User, db: State) -> Prices? {
  claim succeeds and result?.ladder == ladder_in(db)

  count = db.price_lists.size()
  PriceList { ladder, posted_at } = try db.price_lists.get(count)
  Prices { number: count, ladder, posted_at, previous: db.price_lists.get(count - 1)?.ladder }
}

// The grades as a buyer types them, in any order.
pub data Sheet { grades: List<Grade> }

// The list in force. A rule of the store numbers the lists from 1, so it's the last one posted.
pub fn ladder_in(db: State) -> Ladder? { db.price_lists.get(db.price_lists.size())?.ladder }

fn sheet_in(db: State) -> Sheet { Sheet { grades: ladder_in(db)?.grades else [] } }

export query to_edit(user: User, db: State) -> Sheet {
  access.check_buyer(user)
  sheet_in(db)
}

export mutation post(user: User, edit db: State, now: Now, change: Edit<Sheet>) -> Sheet {
  // What the buyer is told was posted is the list that every pond is then valued by.
  claim if succeeds { ladder_in(db)?.grades == result.grades }

  access.check_buyer(user)
  ladder = to_ladder(change.over(sheet_in(db)))
  if ladder_in(db) != ladder {
    db.price_lists.insert(db.price_lists.size() + 1, PriceList { ladder, posted_at: now })
  }

  Sheet { grades: ladder.grades }
}

// Sorts the grades by size, or says what's wrong with them.
fn to_ladder(sheet: Sheet) -> Ladder {
  if not (1 <= sheet.grades.size <= max_grades) {
    fail calls.invalid("A price list has from 1 to {max_grades} grades.")
  }

  sorted = sheet.grades.sorted_by(grade => grade.from)
  if sorted[0].from != 0 {
    fail calls.invalid("Start the smallest grade at 0 g, so that every size has a grade.")
  }

  for position, larger in sorted {
    for smaller in sorted[..position] { check_pair(smaller, larger) }
  }

  Ladder { grades: sorted }
}

fn check_pair(smaller: Grade, larger: Grade) {
  if smaller.id == larger.id or unicode.name_key(smaller.name) == unicode.name_key(larger.name) {
    fail calls.invalid("{larger.name} is listed twice.")
  }

  if smaller.from == larger.from {
    fail calls.invalid("{smaller.name} and {larger.name} both start at {larger.from} g.")
  }

  if smaller.price >= larger.price {
    fail calls.invalid("{larger.name} is larger than {smaller.name}, so it has to pay more.")
  }
}
