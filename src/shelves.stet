// Searches and sorts a user's requests, for the list of harvests. There's no limit to how many
// there are, so this opens one at a time and keeps only what it's sorted by.
import text_search
import time
import zone
import extra/data_table { Query, Sort }
import extra/text_order
import server/backend { User }
import ../share/shelf { max_sorts, Shelf }
import ./access { FarmRequest }
import ./account
import ./state { State }

// A column sorts either as a number or as text, and leaves the other part blank.
type SortKey = (Int, Text)

data Entry { id: Text, keys: List<SortKey> }

// The ids of the requests on this shelf that match the query, in its order. Of those that tie, the
// older comes first.
pub fn matching_ids(
  db: State,
  user: User,
  today: time.Date,
  shelf: Shelf,
  query: Query,
) -> List<Text> {
  (words, wants_open) = (query.search_words(), shelf is :open)
  var sorts = query.orders(shelf.default_sort)
  sorts.truncate(max_sorts)
  var entries = List<Entry>()
  for id in access.request_ids(db, user, unsettled_only: wants_open) {
    found = access.find_request(db, user, id) else continue
    if found.request.status_on(today).is_settled != wants_open
        and has_words(db, found, today, words) {
      entries.push(Entry { id, keys: sorts.map(sort => sort_key(db, found, today, sort.field)) })
    }
  }

  entries.sort_with((first, second) => comes_before(first, second, sorts))
  entries.map(entry => entry.id)
}

fn has_words(db: State, found: FarmRequest, today: time.Date, words: [Text]) -> Bool {
  if words.is_empty() { return true }
  asked = found.request
  columns: List<Text> = [
    account.name_of(db, found.farm_id),
    asked.terms.pond_name,
    "{asked.week()} {zone.format("%b %-d, %Y", asked.week().start_of_day())}",
    asked.grade(),
    "{asked.kilos()}",
    asked.price().map(price => "{price}") else "",
    asked.total().map(total => "{total}") else "",
    asked.status_on(today).name,
  ]
  text = text_search.fold(columns.join(" "))
  words.all(word => text.contains(word))
}

// The field's name comes from the address, so it may be anything.
fn sort_key(db: State, found: FarmRequest, today: time.Date, field: Str) -> SortKey {
  asked = found.request
  match field {
    "farm" => (0, text_order.sort_key(account.name_of(db, found.farm_id)))
    "pond" => (0, text_order.sort_key(asked.terms.pond_name))
    "grade" => (0, text_order.sort_key(asked.grade()))
    "kilos" => (asked.kilos(), "")
    "price" => (asked.price()?.units else 0, "")
    "total" => (asked.total()?.units else 0, "")
    "status" => (Int(asked.status_on(today)), "")
    else => (asked.week().day_number(), "")
  }
}

fn comes_before(first: Entry, second: Entry, sorts: [Sort]) -> Bool {
  for position, sort in sorts {
    (ours, theirs) = (first.keys[position], second.keys[position])
    if ours != theirs { return (ours < theirs) != sort.is_descending }
  }

  false
}
