import test_tabs { BrowserTab, css }
import server/scenarios { becomes_true, wait }
import ./harvests
import ./main { play }
import ./testing/accounts { joined }
import ./testing/farms { Cast, cast, list_prices }
import ./testing/screens { table_cells, table_rows }

with scenarios, test_tabs

test "a buyer pages through the closed requests, and searches all of them" {
  play(() => {
    scene = cast()
    for _ in 0..26 { _ = scene.take_to(:withdrawn, weeks_ahead: 1) }
    _ = scene.take_to(:accepted)
    delivered =
      "ann | North | Mar 1, 2027 | Medium | 1,650 kg | $6.40 average | $10,560.00 | Accepted"

    tab = scene.buyer.open_tab("/harvests?shelf=closed")
    expect table_rows(tab).size == 25 and not table_rows(tab).has(delivered)
    tab.click("Next page")
    expect table_rows(tab).size == 2 and table_rows(tab)[1] == delivered
    tab.type(css("input[type=search]"), "NORTH accep")
    expect becomes_true(5s, () => table_rows(tab) == [delivered])

    // The search doesn't follow them to the other tab.
    _ = scene.with_pond("South").ask(0)
    tab.click("Open")
    expect tab.texts(css("tbody .row-link")) == ["South"]
  })
}

// Makes these requests, in this order:
//
//   ann  Pond 10  Mar 15  Large   1,920 kg  $1.00  $1,920  confirmed
//   Bo   Pond 9   Mar 1   Medium  1,700 kg  $3.00  $5,100  confirmed
//   ann  Pond 11  Mar 22  Large   2,023 kg                 waiting
fn three_requests() -> Cast {
  scene = cast()
  _ = scene.with_pond("Pond 10").take_to(:confirmed, weeks_ahead: 2, prices: [1, 1, 1])
  _ = scene.with_pond("Pond 9", farmer: joined("Bo")).take_to(:confirmed, prices: [3, 3, 3])
  _ = scene.with_pond("Pond 11").ask(3)
  scene
}

fn ponds_listed(scene: Cast, query: Query) -> Text {
  listed = scene.buyer.send(Server.harvests.list(:open, query))
  listed.rows.map(it => it.terms.pond_name.replace("Pond ", "")).join(" ")
}

test "the list is sorted by any column, either way, and then by a second" {
  play(() => {
    scene = three_requests()
    for (sort, order) in [
      ("", "11 9 10"), ("farm", "10 11 9"), ("-farm", "9 10 11"), ("farm,-week", "11 10 9"),
      ("pond", "9 10 11"), ("-pond", "11 10 9"), ("week", "9 10 11"), ("grade", "10 11 9"),
      ("-kilos", "11 10 9"), ("price", "11 10 9"), ("-total", "9 10 11"), ("status", "11 10 9"),
      ("nonsense", "9 10 11"),
    ] {
      expect (sort, ponds_listed(scene, Query { sort })) == (sort, order)
    }

    tab = scene.buyer.open_tab("/harvests")
    tab.click("Pond")
    expect tab.texts(css("tbody .row-link")) == ["Pond 9", "Pond 10", "Pond 11"]
  })
}

test "a search finds any column, and a farm's finds only its own requests" {
  play(() => {
    scene = three_requests()
    for (search, found) in [
      ("bo", "9"), ("ann large", "11 10"), ("mar 15", "10"), ("mar 22, 2027", "11"), ("1700", "9"),
      ("3.00", "9"), ("5100", "9"), ("waiting", "11"), ("ann medium", ""),
    ] {
      expect (search, ponds_listed(scene, Query { search })) == (search, found)
    }

    expect scene.farmer.send(Server.harvests.list(:open, Query { search: "bo" })).total == 0
    expect scene.farmer.send(Server.harvests.list(:open, Query {})).total == 2
  })
}

// Types in the search box, and returns this column of the rows that are then listed.
fn found_by(office: BrowserTab, search: Str, column: Size) -> List<Text> {
  office.type(css("input[type=search]"), search)
  wait(2s)
  table_cells(office).filter_map(row => row.get(column))
}

test "a buyer finds closed harvests by the words and figures that their rows show" {
  play(() => {
    scene = cast()
    for _ in 0..9 { _ = scene.take_to(:canceled) }
    _ = scene.take_to(:accepted)
    office = scene.buyer.open_tab("/harvests?shelf=closed")
    for (search, called_off, accepted) in [
      ("Called off", 9, 0), ("1,650", 0, 1), ("called", 9, 0), ("1650 kg", 0, 1), ("1700 kg", 9, 0),
      ("10,560", 0, 1), ("$6.40", 9, 1), ("10560", 0, 1), ("canceled", 0, 0), ("$10,560.00", 0, 1),
      ("orth", 9, 1), ("NORTH accep", 0, 1),
    ] {
      statuses = found_by(office, search, 7)
      expect (
        search,
        statuses.count(it => it == "Called off"),
        statuses.count(it => it == "Accepted"),
      ) == (search, called_off, accepted)
    }
  })
}

test "a buyer picks out a numbered pond, and tells waiting from awaiting" {
  play(() => {
    scene = cast()
    names = List.filled_by(12, i => "Pond {i + 1}")
    for name in names[..11] { _ = scene.with_pond(name).ask(0) }
    _ = scene.with_pond("Pond 12").take_to(:awaiting, prices: list_prices)
    office = scene.buyer.open_tab("/harvests")
    for name in ["Pond 1", "Pond 2", "Pond 7"] { expect found_by(office, name, 1) == [name] }

    expect found_by(office, "pond", 1) == names
    expect found_by(office, "waiting", 1) == names[..11]
    expect found_by(office, "Awaiting the farm", 1) == ["Pond 12"]
  })
}

test "a page past the end gives the last one, and an impossible one gives the first" {
  play(() => {
    scene = three_requests()
    expect ponds_listed(scene, Query { page: 99, page_size: 2 }) == "10"
    page = each(Int.min_value(), 0, Int.max_value())
    expect ponds_listed(scene, Query { page, page_size: 2 }) == "11 9"
  })
}
