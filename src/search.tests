// Searching the list of harvests, by the rule in README.md.
import test_tabs { BrowserTab, css }
import extra/data_table { Query }
import server/scenarios { wait }
import ../share/shelf { Shelf }
import ./harvests
import ./main { play }
import ./request { Status }
import ./testing/accounts { joined }
import ./testing/farms { Cast, cast, list_prices, three_requests }
import ./testing/screens { table_cells }

// ## One row

fn fit_of(typed: Str, cells: Str) -> Fit { Search(typed).fit(cells, "Awaiting the farm") }

test "any of a figure's thousands commas may be left out, but none is added" {
  expect fit_of(each("1,234,567", "1234567", "1,234567", "$1234,567.8"), "$1,234,567.80")
    is :in_parts
  expect fit_of(each("2,027", "$2027", "12027"), "Mar 1, 2027") is :missing
  expect fit_of("12", "Ponds 1,2") is :missing
}

test "a word is whole apart from the punctuation around it" {
  expect fit_of("pond 2", each("Pond #2", "(Pond 2)", "Pond\u{a0} 2, east")) is :together
  expect fit_of(
    "pond 2",
    each("Pond 12", "Pond 2.5", "Pond 2,000", "Pond 2-B", "Pond 2+", "2 Pond"),
  ) is :in_parts
  expect fit_of("1 pond 1", each("1 Pond 1", "1 1 Pond 1")) is :together
  expect fit_of("1 pond 1", "1 Pond 10") is :in_parts
}

test "capitals and accents don't matter" {
  expect fit_of(each("camaron rio", "CAMARÓN\u{a0}RÍO"), "Camarón Río") is :together
}

test "only a status has to match from the start of a word" {
  expect fit_of(each("await", "fa", "orth"), "North") is :in_parts
  expect fit_of(each("waiting", "arm"), "North") is :missing
  expect fit_of("arm", "North Farm") is :in_parts
}

test "a row is found by all that it shows, whatever its names are" (name: Text) {
  expect fit_of("{name} awaiting the farm", name) is :together
}

// ## The whole list

test "a search finds any column, and a farm's finds only its own requests" with scenarios {
  play(() => {
    scene = three_requests()
    for (search, found) in [
      ("bo", "9"), ("ann large", "11 10"), ("mar 15", "10"), ("mar 22, 2027", "11"), ("1700", "9"),
      ("3.00", "9"), ("5100", "9"), ("waiting", "11"), ("ann medium", ""),
    ] {
      expect (search, scene.pond_numbers(Query { search })) == (search, found)
    }

    expect scene.farmer.send(Server.harvests.list(:open, Query { search: "bo" })).total == 0
    expect scene.farmer.send(Server.harvests.list(:open, Query {})).total == 2
  })
}

// Types in the search box, and returns this column of the rows that are then listed.
fn found_by(office: BrowserTab, search: Str, column: Size) -> List<Text> {
  office.type(css("input[type=search]"), search)
  wait(2s)
  table_cells(office).filter_map(row => row.get(column))
}

test "a buyer finds closed harvests by the words and figures that their rows show"
    with scenarios, test_tabs {
  play(() => {
    scene = cast()
    for _ in 0..9 { _ = scene.take_to(:canceled) }
    _ = scene.take_to(:accepted)
    office = scene.buyer.open_tab("/harvests?shelf=closed")
    for (search, called_off, accepted) in [
      ("Called off", 9, 0), ("1,650", 0, 1), ("called", 9, 0), ("1650 kg", 0, 1), ("1700 kg", 9, 0),
      ("10,560", 0, 1), ("$6.40", 9, 1), ("10560", 0, 1), ("canceled", 0, 0), ("$10,560.00", 0, 1),
      ("orth", 9, 1), ("NORTH accep", 0, 1),
    ] {
      statuses = found_by(office, search, 7)
      expect (
        search,
        statuses.count(it => it == "Called off"),
        statuses.count(it => it == "Accepted"),
      ) == (search, called_off, accepted)
    }
  })
}

test "a buyer picks out a numbered pond, and tells waiting from awaiting"
    with scenarios, test_tabs {
  play(() => {
    scene = cast()
    names = List.filled_by(12, i => "Pond {i + 1}")
    for name in names[..11] { _ = scene.with_pond(name).ask(0) }
    _ = scene.with_pond("Pond 12").take_to(:awaiting, prices: list_prices)
    office = scene.buyer.open_tab("/harvests")
    for name in ["Pond 1", "Pond 2", "Pond 7"] { expect found_by(office, name, 1) == [name] }

    expect found_by(office, "pond", 1) == names
    expect found_by(office, "waiting", 1) == names[..11]
    expect found_by(office, "Awaiting the farm", 1) == ["Pond 12"]
  })
}

// ## Beside a plain model

// This reads the list from the page, and searches it for every short run of the words that it
// shows. The model is written from README.md, and shares no code with search.stet.

// Some names and figures are parts of others, or of a status.
fn request_of_each_status() -> Cast {
  scene = cast()
  _ = scene.ask(0)
  wait(168h)
  bo = joined("Awaiting")
  for (is_anns, name, weeks_ahead, status) in [
    (true, "Pond 1", 1, Status.waiting),
    (true, "Pond 10", 0, Status.waiting),
    (false, "Pond 1", 2, Status.confirmed),
    (true, "Pond 8", 0, Status.awaiting),
    (false, "1 Pond 1", 0, Status.disputed),
    (true, "Pond 2", 0, Status.accepted),
    (false, "Offshore", 1, Status.declined),
    (true, "Pond 12", 1, Status.withdrawn),
    (false, "Pond 2", 0, Status.canceled),
  ] {
    (farmer, kilos) = if is_anns { (copy scene.farmer, 1_650) } else { (copy bo, 650) }
    _ = scene.with_pond(name, farmer: farmer).take_to(status, weeks_ahead, kilos: kilos)
  }

  scene
}

// A row as the page shows it. The last `status_size` of its words are its status.
data ShownRow { id: Text, words: List<Text>, status_size: Int }

fn words_in(text: Str) -> List<Text> { text.lower_ascii().words().list().map(word => Text(word)) }

// A figure may be typed without its dollar sign or its comma, and a day without the comma after it.
fn spellings(word: Str) -> List<Text> {
  [Text(word), word.replace(",", "")].flat_map(it => [copy it, it.replace("$", "")])
}

fn ShownRow.has_part(self, typed: Str) -> Bool {
  status_start = @words.size - @status_size
  @words[..status_start].flat_map(word => spellings(word)).any(it => it.contains(typed))
    or @words[status_start..].any(word => word.starts_with(typed))
}

fn ShownRow.has_together(self, typed: [Text]) -> Bool {
  for start in 0..=@words.size - typed.size {
    var is_all_there = true
    for offset, word in typed {
      if not spellings(@words[start + offset]).has(word) { is_all_there = false }
    }

    if is_all_there { return true }
  }

  false
}

fn expected(rows: [ShownRow], search: Str) -> List<Text> {
  typed = words_in(search)
  together = rows.filter(row => typed.size > 1 and row.has_together(typed))
  with_parts = rows.filter(row => typed.all(word => row.has_part(word)))
  (if together.is_empty() { with_parts } else { together }).map(row => row.id)
}

fn ways_to_type(words: [Text]) -> List<Text> {
  text = words.join(" ")
  [
    text.upper_ascii(),
    text.replace(",", ""),
    text.replace("$", ""),
    words.reversed().join("  "),
    text.chars.list()[1..].map(it => "{it}").join(""),
    Text(text.first_bytes(text.size - 1)),
  ]
}

test "a search finds just the rows that the model does, for a buyer or a farm on either tab"
    with scenarios, test_tabs {
  set_time_limit(5m)
  play(() => {
    scene = request_of_each_status()
    viewer = each(copy scene.buyer, copy scene.farmer)
    shelf = each(Shelf.all)
    tab = viewer.open_tab("/harvests?shelf={shelf.name}")
    cells = table_cells(tab)
    listed = viewer.send(Server.harvests.list(shelf, Query {})).rows
    expect cells.size == listed.size and listed.size >= 3
    rows = List.filled_by(listed.size, i => ShownRow {
      id: listed[i].standing.id,
      words: words_in(cells[i].join(" ")),
      status_size: words_in(cells[i][cells[i].size - 1]).size,
    })

    // Not every row shows these, or in this way.
    var searches = Set.of(["ann", "canceled", "2027-03", "$650", "6,50", "$"].map(it => Text(it)))
    for row in rows {
      searches.add(row.words.join(" "))
      for start in 0..row.words.size {
        for end in start + 1..=min(start + 3, row.words.size) {
          for search in ways_to_type(row.words[start..end]) { searches.add(search) }
        }
      }
    }

    tab.close()
    for search in searches {
      found = viewer.send(Server.harvests.list(shelf, Query { search })).rows
      expect (search, found.map(it => it.standing.id)) == (search, expected(rows, search))
    }
  })
}
