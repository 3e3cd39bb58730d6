// Reads the list of harvests from the page, and searches it for every short run of the words that
// it shows, beside a plain model that's written from README.md.
import test_tabs
import extra/data_table { Query }
import server/scenarios { wait }
import ../share/shelf { Shelf }
import ./harvests
import ./main { play }
import ./request { Status }
import ./testing/accounts { joined }
import ./testing/farms { Cast, cast }
import ./testing/screens { table_cells }

with scenarios, test_tabs

// Some names and figures are parts of others, or of a status.
fn request_of_each_status() -> Cast {
  scene = cast()
  _ = scene.ask(0)
  wait(168h)
  bo = joined("Awaiting")
  for (is_anns, name, weeks_ahead, status) in [
    (true, "Pond 1", 1, Status.waiting),
    (true, "Pond 10", 0, Status.waiting),
    (false, "Pond 1", 2, Status.confirmed),
    (true, "Pond 8", 0, Status.awaiting),
    (false, "1 Pond 1", 0, Status.disputed),
    (true, "Pond 2", 0, Status.accepted),
    (false, "Offshore", 1, Status.declined),
    (true, "Pond 12", 1, Status.withdrawn),
    (false, "Pond 2", 0, Status.canceled),
  ] {
    (farmer, kilos) = if is_anns { (copy scene.farmer, 1_650) } else { (copy bo, 650) }
    _ = scene.with_pond(name, farmer: farmer).take_to(status, weeks_ahead, kilos: kilos)
  }

  scene
}

// A row as the page shows it. The last `status_size` of its words are its status.
data ShownRow { id: Text, words: List<Text>, status_size: Int }

fn words_in(text: Str) -> List<Text> { text.lower_ascii().words().list().map(word => Text(word)) }

// A figure may be typed without its dollar sign or its comma, and a day without the comma after it.
fn spellings(word: Str) -> List<Text> {
  [Text(word), word.replace(",", "")].flat_map(it => [copy it, it.replace("$", "")])
}

fn ShownRow.has_part(self, typed: Str) -> Bool {
  status_start = @words.size - @status_size
  @words[..status_start].flat_map(word => spellings(word)).any(it => it.contains(typed))
    or @words[status_start..].any(word => word.starts_with(typed))
}

fn ShownRow.has_together(self, typed: [Text]) -> Bool {
  for start in 0..=@words.size - typed.size {
    var is_all_there = true
    for offset, word in typed {
      if not spellings(@words[start + offset]).has(word) { is_all_there = false }
    }

    if is_all_there { return true }
  }

  false
}

fn expected(rows: [ShownRow], search: Str) -> List<Text> {
  typed = words_in(search)
  together = rows.filter(row => typed.size > 1 and row.has_together(typed))
  with_parts = rows.filter(row => typed.all(word => row.has_part(word)))
  (if together.is_empty() { with_parts } else { together }).map(row => row.id)
}

fn ways_to_type(words: [Text]) -> List<Text> {
  text = words.join(" ")
  [
    text.upper_ascii(),
    text.replace(",", ""),
    text.replace("$", ""),
    words.reversed().join("  "),
    text.chars.list()[1..].map(it => "{it}").join(""),
    Text(text.first_bytes(text.size - 1)),
  ]
}

test "a search finds just the rows that the model does, for a buyer or a farm on either tab" {
  set_time_limit(5m)
  play(() => {
    scene = request_of_each_status()
    viewer = each(copy scene.buyer, copy scene.farmer)
    shelf = each(Shelf.all)
    tab = viewer.open_tab("/harvests?shelf={shelf.name}")
    cells = table_cells(tab)
    listed = viewer.send(Server.harvests.list(shelf, Query {})).rows
    expect cells.size == listed.size and listed.size >= 3
    rows = List.filled_by(listed.size, i => ShownRow {
      id: listed[i].standing.id,
      words: words_in(cells[i].join(" ")),
      status_size: words_in(cells[i][cells[i].size - 1]).size,
    })

    // Not every row shows these, or in this way.
    var searches = Set.of(["ann", "canceled", "2027-03", "$650", "6,50", "$"].map(it => Text(it)))
    for row in rows {
      searches.add(row.words.join(" "))
      for start in 0..row.words.size {
        for end in start + 1..=min(start + 3, row.words.size) {
          for search in ways_to_type(row.words[start..end]) { searches.add(search) }
        }
      }
    }

    tab.close()
    for search in searches {
      found = viewer.send(Server.harvests.list(shelf, Query { search })).rows
      expect (search, found.map(it => it.standing.id)) == (search, expected(rows, search))
    }
  })
}
