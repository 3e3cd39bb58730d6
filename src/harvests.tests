import calls { Edit }
import test_tabs { css }
import server/scenarios { anonymous, wait }
import ../share/grades { three_grades }
import ./account
import ./deals
import ./main { play }
import ./ponds
import ./testing/accounts { joined }
import ./testing/farms { Cast, cast, post_prices }
import ./testing/screens { table_cells, table_rows }
import ./testing/values { details_for }

with scenarios, test_tabs

test "a buyer sees every farm's requests, soonest first, and a farmer only their own" {
  play(() => {
    (scene, bo) = (cast(), joined("bo"))
    anns = scene.ask(2)
    _ = scene.with_pond("Lagoon", farmer: bo).ask(1)

    office = scene.buyer.open_tab("/")
    expect table_rows(office) == [
      "bo | Lagoon | Mar 8, 2027 | Medium | 1,813 kg | – | – | Waiting for a price",
      "ann | North | Mar 15, 2027 | Large | 1,920 kg | – | – | Waiting for a price",
    ]
    expect office.texts(css(".waiting-count")) == ["2"]
    expect table_rows(bo.open_tab("/harvests"))
      == ["Lagoon | Mar 8, 2027 | Medium | 1,813 kg | – | – | Waiting for a price"]
    expect bo.send(Server.harvests.one(anns)) fails e and e.kind is :not_found
    expect anonymous().send(Server.harvests.one(anns)) fails e and e.kind is :signed_out
  })
}

test "a request that's withdrawn or has expired is listed as closed" {
  play(() => {
    scene = cast()
    _ = scene.take_to(:withdrawn, weeks_ahead: 1)
    _ = scene.ask(0)
    wait(168h)
    office = scene.buyer.open_tab("/harvests")
    expect office.is_visible("There are no open requests.")
      and office.count(css(".waiting-count")) == 0
    office.click("Closed")
    expect table_rows(office) == [
      "ann | North | Mar 8, 2027 | Medium | 1,813 kg | – | – | Withdrawn",
      "ann | North | Mar 1, 2027 | Medium | 1,700 kg | – | – | Expired",
    ]
  })
}

test "a buyer reads what was requested, which later samples don't change" {
  play(() => {
    scene = cast()
    tab = scene.farmer.open_tab("/ponds/{scene.pond_id}")
    tab.click("Request this harvest")
    tab.type("Note to the buyer (optional)", "Trucks by the north gate.")
    tab.click("Send request")
    tab.click("Remove the sample of Mar 1")
    tab.click("Remove")

    office = scene.buyer.open_tab("/harvests")
    office.click("North")
    expect office.texts(css(".stats dd")) == ["1,920 kg", "$6.50 a kg", "$12,480.00"]
    expect office.texts(css(".facts dd")) == [
      "ann@example.com", "17.0 g on Mar 1", "20.0 g on Mar 15", "1,920 kg", "Large", "$6.50 a kg",
    ]
    expect office.texts(css(".history strong")) == ["Requested by ann"]
    expect office.is_visible("“Trucks by the north gate.”")
    expect not office.is_visible("Withdraw") and not office.is_visible("Open the pond")
  })
}

test "a harvest that has no total shows what it would come to, on its own screen alone" {
  play(() => {
    scene = cast()
    id = scene.ask(2)
    post_prices(scene.buyer, three_grades(large: 7))
    tab = scene.farmer.open_tab("/harvests/{id}")
    expect tab.texts(css(".stats dt"))
      == ["Projected weight", "List price today", "Projected total"]
    expect tab.texts(css(".stats dd")) == ["1,920 kg", "$7.00 a kg", "$13,440.00"]
    expect tab.texts(css(".facts dd")).last() == "$6.50 a kg"

    scene.buyer.send(Server.deals.confirm(scene.seen(), 2, [4, 5, 6.4], ""))
    scene.farmer.send(Server.deals.call_off(scene.seen(), "Molting"))
    tab.reload()
    expect tab.texts(css(".stats dt"))[1..] == ["Confirmed for Large", "Projected total"]
    expect tab.texts(css(".stats dd")) == ["1,920 kg", "$6.40 a kg", "$12,288.00"]
    tab.visit("/harvests?shelf=closed")
    expect table_rows(tab) == ["North | Mar 15, 2027 | Large | 1,920 kg | $6.40 | – | Called off"]
  })
}

test "a request has its farm's new name, but its pond and its history keep the old ones" {
  play(() => {
    scene = cast()
    Cast { buyer, farmer: ann, pond_id } = scene
    _ = scene.ask(2)
    _ = ann.send(Server.ponds.update(pond_id, Edit.of(details_for("North"), details_for("Lagoon"))))
    _ = ann.send(Server.account.rename(Edit.of("ann", "Río Verde")))
    for (search, count) in [("rio verde", 1), ("north", 1), ("lagoon", 0), ("ann", 0)] {
      expect buyer.send(Server.harvests.list(:open, Query { search })).total == count
    }

    office = buyer.open_tab("/harvests")
    expect table_cells(office)[0][..2] == ["Río Verde", "North"]
    office.click("North")
    expect office.texts(css(".history strong")) == ["Requested by ann"]
  })
}

test "no screen breaks, whatever a farmer or a buyer presses" {
  set_time_limit(5m)
  play(() => {
    scene = cast()
    if each(false, true) { _ = scene.ask(0) }
    tab = if each(false, true) {
      scene.farmer.open_tab("/ponds/{scene.pond_id}")
    } else {
      scene.buyer.open_tab("/")
    }

    tab.run_random_steps(60)
  })
}
