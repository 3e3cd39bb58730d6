// Searches and sorts a user's requests, for the list of harvests. There's no limit to how many
// there are, so this opens one at a time and keeps only what it's sorted by.
import time
import zone
import extra/data_table { Query, Sort }
import extra/text_order
import server/backend { User }
import ../share/shelf { max_sorts, Shelf }
import ../share/units { Money }
import ./access { FarmRequest }
import ./account
import ./search { Fit, Search }
import ./state { State }

// A column sorts either as a number or as text, and leaves the other part blank.
type SortKey = (Int, Text)

data Entry { id: Text, is_together: Bool, keys: List<SortKey> }

// The ids of the requests on this shelf that match the query, in its order. Of those that tie, the
// older comes first.
pub fn matching_ids(
  db: State,
  user: User,
  today: time.Date,
  shelf: Shelf,
  query: Query,
) -> List<Text> {
  (wanted, wants_open) = (Search(query.search), shelf is :open)
  var sorts = query.orders(shelf.default_sort)
  sorts.truncate(max_sorts)
  var entries = List<Entry>()
  for id in access.request_ids(db, user, unsettled_only: wants_open) {
    found = access.find_request(db, user, id) else continue
    if found.request.status_on(today).is_settled == wants_open { continue }
    fit = fit_of(db, user, found, today, wanted)
    if fit is :missing { continue }
    keys = sorts.map(sort => sort_key(db, found, today, sort.field))
    entries.push(Entry { id, is_together: fit is :together, keys })
  }

  if entries.any(entry => entry.is_together) { entries.retain(entry => entry.is_together) }
  entries.sort_with((first, second) => comes_before(first, second, sorts))
  entries.map(entry => entry.id)
}

// These are the cells of harvests_screen.stet, as it writes them in English.
fn fit_of(db: State, user: User, found: FarmRequest, today: time.Date, wanted: Search) -> Fit {
  if wanted.is_empty() { return :in_parts }
  asked = found.request
  cells: List<Text> = [
    if access.is_buyer(user) { account.name_of(db, found.farm_id) } else { "" },
    asked.terms.pond_name,
    zone.format("%b %-d, %Y", asked.week().start_of_day()),
    asked.grade(),
    "{asked.kilos().with_commas()} kg",
    dollars(asked.price()),
    if asked.statement() is none { "" } else { "average" },
    dollars(asked.total()),
  ]
  wanted.fit(cells.join(" "), asked.status_on(today).label)
}

fn dollars(amount: Money?) -> Text {
  cents = amount?.units else return "–"
  "${(cents / 100).with_commas()}.{(cents % 100).zero_pad(2)}"
}

// The field's name comes from the address, so it may be anything.
fn sort_key(db: State, found: FarmRequest, today: time.Date, field: Str) -> SortKey {
  asked = found.request
  match field {
    "farm" => (0, text_order.sort_key(account.name_of(db, found.farm_id)))
    "pond" => (0, text_order.sort_key(asked.terms.pond_name))
    "grade" => (0, text_order.sort_key(asked.grade()))
    "kilos" => (asked.kilos(), "")
    "price" => (asked.price()?.units else 0, "")
    "total" => (asked.total()?.units else 0, "")
    "status" => (Int(asked.status_on(today)), "")
    else => (asked.week().day_number(), "")
  }
}

fn comes_before(first: Entry, second: Entry, sorts: [Sort]) -> Bool {
  for position, sort in sorts {
    (ours, theirs) = (first.keys[position], second.keys[position])
    if ours != theirs { return (ours < theirs) != sort.is_descending }
  }

  false
}
