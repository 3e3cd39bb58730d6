// Paging and sorting the list of harvests. Searching it is in search.tests.
import test_tabs { css }
import server/scenarios { becomes_true }
import ./main { play }
import ./testing/farms { cast, three_requests }
import ./testing/screens { table_rows }

with scenarios, test_tabs

test "a buyer pages through the closed requests, and searches all of them" {
  play(() => {
    scene = cast()
    for _ in 0..26 { _ = scene.take_to(:withdrawn, weeks_ahead: 1) }
    _ = scene.take_to(:accepted)
    delivered =
      "ann | North | Mar 1, 2027 | Medium | 1,650 kg | $6.40 average | $10,560.00 | Accepted"

    tab = scene.buyer.open_tab("/harvests?shelf=closed")
    expect table_rows(tab).size == 25 and not table_rows(tab).has(delivered)
    tab.click("Next page")
    expect table_rows(tab).size == 2 and table_rows(tab)[1] == delivered
    tab.type(css("input[type=search]"), "NORTH accep")
    expect becomes_true(5s, () => table_rows(tab) == [delivered])

    // The search doesn't follow them to the other tab.
    _ = scene.with_pond("South").ask(0)
    tab.click("Open")
    expect tab.texts(css("tbody .row-link")) == ["South"]
  })
}

test "the list is sorted by any column, either way, and then by a second" {
  play(() => {
    scene = three_requests()
    for (sort, order) in [
      ("", "11 9 10"), ("farm", "10 11 9"), ("-farm", "9 10 11"), ("farm,-week", "11 10 9"),
      ("pond", "9 10 11"), ("-pond", "11 10 9"), ("week", "9 10 11"), ("grade", "10 11 9"),
      ("-kilos", "11 10 9"), ("price", "11 10 9"), ("-total", "9 10 11"), ("status", "11 10 9"),
      ("nonsense", "9 10 11"),
    ] {
      expect (sort, scene.pond_numbers(Query { sort })) == (sort, order)
    }

    tab = scene.buyer.open_tab("/harvests")
    tab.click("Pond")
    expect tab.texts(css("tbody .row-link")) == ["Pond 9", "Pond 10", "Pond 11"]
  })
}

test "a page past the end gives the last one, and an impossible one gives the first" {
  play(() => {
    scene = three_requests()
    expect scene.pond_numbers(Query { page: 99, page_size: 2 }) == "10"
    page = each(Int.min_value(), 0, Int.max_value())
    expect scene.pond_numbers(Query { page, page_size: 2 }) == "11 9"
  })
}
