// A buyer's answers to a request, which are in deals.stet.
import calls { Seen }
import test_tabs { css }
import server/scenarios { becomes_true, kill, start, wait }
import ../share/grades { Grade, Ladder, three_grades }
import ../share/statement { all_medium }
import ./deals
import ./harvests { Standing }
import ./main { play }
import ./people
import ./testing/accounts { joined, joined_as, signed_in }
import ./testing/farms { add_sampled_pond, asking, cast, confirming, post_prices }
import ./testing/races { winners }
import ./testing/screens { table_rows }

with scenarios

test "a confirmed price survives new prices, new grades and a restart" with test_tabs {
  play(() => {
    scene = cast()
    id = scene.agree_one_price(2)
    post_prices(scene.buyer, Ladder { grades: [Grade { id: 9, name: "Any", from: 0, price: 3 }] })
    kill()
    start([])

    expect table_rows(scene.buyer.open_tab("/harvests"))
      == ["ann | North | Mar 15, 2027 | Large | 1,920 kg | $6.40 | $12,288.00 | Confirmed"]
    tab = scene.farmer.open_tab("/harvests/{id}")
    expect tab.texts(css(".stats dd")) == ["1,920 kg", "$6.40 a kg", "$12,288.00"]
    tab.click("Open the pond")
    expect tab.is_visible("Harvest in the week of Mar 15")
    expect tab.texts(css(".tag .wide-only"))[..4] == ["$5,100", "$4,739", "$10,888", "$3,969"]
  })
}

test "a price can't be confirmed twice, or declined afterward" {
  play(() => {
    scene = cast()
    _ = scene.agree_one_price(1)
    message = "A price has already been confirmed."
    expect scene.buyer.send(confirming(scene.seen(), 3)) fails e and e.message == message
    expect scene.buyer.send(Server.deals.decline(scene.seen(), "Full")) fails e
      and e.message == message
    expect scene.farmer.send(Server.deals.withdraw(scene.seen())) fails e and e.message == message
    expect scene.latest().price == 6.4
  })
}

test "when two buyers answer as the farmer withdraws, just one of them succeeds" {
  play(() => {
    (scene, (bea, _)) = (cast(), joined_as("bea", :buyer))
    _ = scene.ask(1)
    seen = scene.seen()
    simulate(only: [], () => {
      won = winners([
        scene.buyer.new_call(confirming(seen, 5)),
        bea.new_call(confirming(seen, 5.5)),
        scene.farmer.new_call(Server.deals.withdraw(seen)),
      ])
      expect won.count(it => it) == 1
      price = scene.latest().price
      expect won == [price == 5, price == 5.5, price is none]
    })
  })
}

test "a price is confirmed once, even if the server crashes or its disk fails" {
  play(() => {
    scene = cast()
    _ = scene.ask(1)
    (same_call, confirmation) =
      (scene.buyer.with_header("idempotency-key", "k1"), confirming(scene.seen(), 5.1))
    _ = simulate(() => same_call.post_call(confirmation))
    same_call.send(confirmation)
    expect scene.latest().price == 5.1 and scene.latest().history.size == 2
  })
}

test "no farmer can answer a request, and nobody can once its week has passed" {
  play(() => {
    scene = cast()
    _ = scene.ask(0)
    answer = each(confirming(scene.seen(), 9), Server.deals.decline(scene.seen(), "No"))
    expect scene.farmer.send(answer) fails e and e.kind is :forbidden
    expect joined("bo").send(answer) fails e and e.kind is :forbidden
    wait(168h)
    expect scene.buyer.send(answer) fails e and e.message == "The week of this request has passed."
  })
}

test "a farmer who tries a buyer's step is told the same, whoever's request it is" {
  play(() => {
    scene = cast()
    _ = scene.ask(0)
    seen = each(scene.seen(), Seen.of(Standing { ..scene.seen().value, id: "missing" }))
    for farm in [copy scene.farmer, joined("bo")] {
      for step in [
        confirming(seen, 9),
        Server.deals.decline(seen, "No"),
        Server.deals.weigh(seen, all_medium(1)),
      ] {
        expect farm.send(step) fails e
          and e.message == "Only the packing house's buyers can do that."
      }
    }
  })
}

test "a farmer who is made a buyer can't price their own request" {
  play(() => {
    (admin, (bo, bo_id)) = (signed_in("admin"), joined_as("bo", :farmer))
    post_prices(admin)
    id = bo.send(asking(bo, add_sampled_pond(bo), 1))
    _ = admin.send(Server.people.set_role(bo_id, :buyer))
    harvest = bo.send(Server.harvests.one(id))
    expect harvest.actions == [:withdraw]
    expect bo.send(confirming(Seen.of(harvest.standing), 99)) fails e and e.kind is :forbidden
  })
}

// ## Through the page

test "a buyer confirms a price, and the farmer's open screen shows it" with test_tabs {
  play(() => {
    scene = cast()
    id = scene.ask(2)
    post_prices(scene.buyer, three_grades(large: 6.6))
    (farm, office) =
      (scene.farmer.open_tab("/ponds/{scene.pond_id}"), scene.buyer.open_tab("/harvests/{id}"))
    office.click("Confirm prices")
    expect office.is_visible("As Large, that's the list price, and about $12,672 in all.")
    office.type("Large ($ per kg)", "6.25")
    expect office.is_visible(
      "As Large, that's $0.35 below the list price, and about $12,000 in all."
    )
    office.click("Confirm")
    expect office.texts(css(".history strong")) == ["Requested by ann", "Confirmed by Admin"]
    promise = "The buyer will pay for each grade that lands in the week of Mar 15 at its confirmed price, whatever happens to the price list."
    expect becomes_true(15s, () => farm.is_visible(promise))
    expect farm.screen().contains("That week is valued as Large, at your confirmed $6.25 a kg.")
  })
}

test "a buyer declines with a reason, and the farmer can ask again" with test_tabs {
  play(() => {
    scene = cast()
    office = scene.buyer.open_tab("/harvests/{scene.ask(2)}")
    office.click("Decline")
    office.type("Reason", " ")
    office.click("Decline it")
    expect office.is_visible("Say why, in up to 500 characters.")
    office.type("Reason", "We're full. Try Mar 22.")
    office.click("Decline it")
    farm = scene.farmer.open_tab("/ponds/{scene.pond_id}")
    expect farm.is_visible("Admin: “We're full. Try Mar 22.”")
      and farm.is_enabled("Request this harvest")
  })
}

test "a buyer is told if the farmer withdraws while they're typing a price" with test_tabs {
  play(() => {
    scene = cast()
    office = scene.buyer.open_tab("/harvests/{scene.ask(2)}")
    office.click("Confirm prices")
    office.set_network(:late_request(2s))
    office.click("Confirm")
    scene.farmer.send(Server.deals.withdraw(scene.seen()))
    expect becomes_true(10s, () => office.is_visible("The farm has withdrawn this request."))
    expect scene.latest().price is none
  })
}
