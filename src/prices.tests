import test_tabs { open_tab }
import server/scenarios { anonymous }
import ./account { join_by_form }
import ./main { play }

test "a new farm is told that there are no prices yet, and a visitor is told nothing"
    with scenarios, test_tabs {
  play(() => {
    expect anonymous().send(Server.prices.current()) fails e and e.kind is :signed_out
    tab = open_tab("/prices")
    join_by_form(tab, "ann")
    expect tab.is_visible("The packing house hasn't posted its prices yet.")
  })
}
