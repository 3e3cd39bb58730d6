// A farm's answers to a weight, which are in deals.stet.
import calls { Seen }
import test_tabs { css }
import extra/data_table { Query }
import server/scenarios { becomes_true, checkpoint, kill, last_as_reply, start, wait }
import ../share/statement { all_medium }
import ./deals
import ./harvests { Standing }
import ./main { play }
import ./people
import ./ponds
import ./testing/accounts { id_of, joined, joined_as }
import ./testing/farms { Cast, asking, cast, own_pond }
import ./testing/races { winners }
import ./testing/screens { open_north, table_rows }
import ./testing/values { details_for }

with scenarios

const to_ann = "MAIL ann@example.com"

test "a buyer can't settle a harvest at 1 kg without the farm" {
  play(() => {
    scene = cast()
    _ = scene.agree_one_price(0)
    if each(false, true) {
      scene.buyer.send(Server.deals.weigh(scene.seen(), all_medium(1_650)))
      wait(168h)
    }

    wait(1m)
    since = checkpoint()
    scene.buyer.send(Server.deals.weigh(scene.seen(), all_medium(1)))
    wait(1m)
    expect scene.farmer.send(Server.harvests.list(:open, Query {})).total == 1
    expect not scene.latest().actions.is_empty()
    expect since.outgoing_calls(to_ann).size == 1
  })
}

test "a weight awaits the farm, and is final once that farm accepts it" with test_tabs {
  play(() => {
    (scene, (bea, _)) = (cast(), joined_as("bea", :buyer))
    id = scene.agree_one_price(0)
    wait(1m)
    since = checkpoint()
    bea.send(Server.deals.weigh(scene.seen(), all_medium(1_650)))
    wait(1m)
    expect last_as_reply(since.outgoing_calls(to_ann)).body.lines()[0]
      == "https://app.example/harvests/{id}"
    row = "North | Mar 1, 2027 | Medium | 1,650 kg | $6.40 average | $10,560.00"
    (office, farm) = (bea.open_tab("/harvests"), scene.farmer.open_tab("/harvests"))
    expect table_rows(office) == ["ann | {row} | Awaiting the farm"]
    expect table_rows(farm) == ["{row} | Awaiting the farm"]
    expect office.texts(css(".intake li span"))[0] == "Nothing still to come"

    accepting = Server.deals.accept(scene.seen())
    for staff in [bea, copy scene.buyer] {
      expect staff.send(accepting) fails e and e.message == "Only the farm can answer a weight."
    }

    expect joined("bo").send(accepting) fails e and e.kind is :not_found
    for step in ["North", "Accept the weight"] { farm.click(step) }
    expect farm.is_visible("1,650 kg comes to $10,560.00.")
    farm.click("Accept it")
    expect farm.texts(css(".stats dt")) == ["Delivered weight", "Average price", "Delivered total"]
    farm.visit("/harvests?shelf=closed")
    expect table_rows(farm) == ["{row} | Accepted"]
    expect scene.buyer.send(Server.harvests.list(:open, Query {})).total == 0

    for _ in 0..2 {
      final = "The farm has accepted the weight, so it's final."
      expect scene.buyer.send(Server.deals.weigh(scene.seen(), all_medium(1))) fails e
        and e.message == final
      expect scene.farmer.send(Server.deals.dispute(scene.seen(), "No")) fails e
        and e.message == final
      expect scene.farmer.send(Server.deals.deny_delivery(scene.seen(), "No")) fails e
        and e.message == final
      kill()
      start([])
    }
  })
}

test "silence accepts nothing, and no screen says that the farm has delivered" with test_tabs {
  play(() => {
    scene = cast()
    is_disputed = each(false, true)
    id = scene.take_to(if is_disputed { :disputed } else { :awaiting })
    wait(336h)
    farm = scene.farmer.open_tab("/")
    for address in ["/ponds", "/ponds/{scene.pond_id}", "/harvests", "/harvests/{id}"] {
      farm.visit(address)
      expect farm.is_visible(if is_disputed { "Disputed" } else { "Awaiting the farm" })
      for words in ["You delivered", "been delivered", "Delivered"] {
        expect not farm.screen().contains(words)
      }
    }
  })
}

test "an answer is refused if the weight has changed since it was shown" with test_tabs {
  play(() => {
    scene = cast()
    farm = scene.farmer.open_tab("/harvests/{scene.take_to(:awaiting)}")
    farm.click("Accept the weight")
    stale = Server.deals.accept(scene.seen())
    scene.buyer.send(Server.deals.weigh(scene.seen(), all_medium(1_600)))
    expect scene.farmer.send(stale) fails e and e.code == "changed_elsewhere"

    // The new weight reaches the open dialog, where she may not have noticed it.
    expect becomes_true(15s, () => farm.is_visible("1,600 kg comes to $10,240.00."))
    farm.click("Accept it")
    expect scene.latest().standing.status is :awaiting
    farm.click("Accept it")
    expect scene.latest().standing.status is :accepted and scene.latest().total == 10_240
  })
}

test "an answer is refused if the weight was changed and changed back" {
  play(() => {
    scene = cast()
    _ = scene.take_to(:awaiting)
    stale = Server.deals.accept(scene.seen())
    for kilos in [1_600, 1_650] {
      scene.buyer.send(Server.deals.weigh(scene.seen(), all_medium(kilos)))
    }

    expect scene.farmer.send(stale) fails e and e.code == "changed_elsewhere"
  })
}

test "a farm disputes a weight, and accepts the next" with test_tabs {
  play(() => {
    scene = cast()
    id = scene.take_to(:awaiting, kilos: 1)
    farm = scene.farmer.open_tab("/harvests/{id}")
    farm.click("Dispute")
    farm.type("Reason", " ")
    farm.click("Dispute it")
    expect farm.is_visible("Say why, in up to 500 characters.")
    farm.type("Reason", "Our scale said 1,650")
    farm.click("Dispute it")
    row = "North | Mar 1, 2027 | Medium | 1 kg | $6.40 average | $6.40 | Disputed"
    expect table_rows(scene.farmer.open_tab("/harvests")) == [row]
    expect table_rows(scene.buyer.open_tab("/harvests")) == ["ann | {row}"]

    wait(336h)
    for side in [copy scene.farmer, copy scene.buyer] {
      expect side.send(Server.deals.call_off(scene.seen(), "Enough")) fails e
        and e.message == "The farm has disputed the weight."
    }

    since = checkpoint()
    office = scene.buyer.open_tab("/harvests/{id}")
    expect office.is_visible("“Our scale said 1,650”")
    office.click("Correct the weight")
    office.type("Medium (kg)", "1650")
    office.click("Record it")
    wait(1m)
    expect since.outgoing_calls(to_ann).size == 1
    scene.farmer.send(Server.deals.accept(scene.seen()))
    farm.reload()
    expect farm.texts(css(".stats dd")) == ["1,650 kg", "$6.40 a kg", "$10,560.00"]
    expect farm.texts(css(".history strong")) == [
      "Requested by ann",
      "Confirmed by Admin",
      "Weighed at 1 kg by Admin",
      "Disputed at 1 kg by ann",
      "Weighed at 1,650 kg by Admin",
      "Accepted at 1,650 kg by ann",
    ]
  })
}

test "a pond says that a request has expired, and that the next is disputed and then delivered"
    with test_tabs {
  play(() => {
    scene = cast()
    _ = scene.ask(0)
    wait(168h)
    tab = open_north(scene)
    expect tab.is_visible("There was no answer before the week of Mar 1 ended. You can ask again.")

    _ = scene.take_to(:disputed)
    tab.reload()
    expect tab.screen().contains("You disputed 1,650 kg for $10,560.00, an average of $6.40 a kg.")
    expect tab.screen().contains("If nothing was delivered, say so before you start a new one.")
    scene.farmer.send(Server.deals.accept(scene.seen()))
    tab.reload()
    expect tab.screen().contains("This crop has been delivered.")
  })
}

test "a farm says that nothing was delivered, and has its price and forecast back" with test_tabs {
  play(() => {
    scene = cast()
    Cast { buyer, farmer: ann, pond_id } = scene
    id = scene.agree_one_price(0)
    before = ann.send(Server.ponds.one(pond_id))
    buyer.send(Server.deals.weigh(scene.seen(), all_medium(1_650)))
    if each(false, true) { ann.send(Server.deals.dispute(scene.seen(), "Too heavy")) }
    expect buyer.send(Server.deals.deny_delivery(scene.seen(), "Oops")) fails e
      and e.kind is :forbidden

    farm = ann.open_tab("/ponds/{pond_id}")
    farm.click("Nothing was delivered")
    farm.type("Reason", "No truck has come.")
    farm.click("Remove the weight")
    expect farm.is_visible("Harvest in the week of Mar 1")
    after = ann.send(Server.ponds.one(pond_id))
    expect after.pond == before.pond and after.outlook == before.outlook

    office = buyer.open_tab("/harvests")
    expect table_rows(office)
      == ["ann | North | Mar 1, 2027 | Medium | 1,700 kg | $6.40 | $10,880.00 | Confirmed"]
    expect office.texts(css(".intake li span"))[0] == "1,700 kg for $10,880"
    office.visit("/harvests/{id}")
    history = office.texts(css(".history strong"))
    expect history[1..3] == ["Confirmed by Admin", "Weighed at 1,650 kg by Admin"]
    expect history.last() == "Reported as not delivered by ann"
    expect ann.send(asking(ann, pond_id, 1)) fails e
      and e.message.contains("already been requested")

    // A week of these tabs' polling would be taken for a page that sends requests in a loop.
    farm.close()
    office.close()
    wait(158h)  // until Sunday night
    calling_off = Server.deals.call_off(scene.seen(), "Nothing came.")
    expect buyer.send(calling_off) fails e and e.message == "The price holds until its week ends."
    wait(2h)
    since = checkpoint()
    buyer.send(calling_off)
    wait(1m)
    expect since.outgoing_calls(to_ann).size == 1
  })
}

test "once its pond is restocked or removed, a farm can only dispute or accept" with test_tabs {
  play(() => {
    scene = cast()
    Cast { farmer: ann, pond_id, .. } = scene
    id = scene.take_to(:awaiting)
    (seen, pond) = (scene.seen(), Seen.of(own_pond(ann, pond_id)))
    ann.send(each(Server.ponds.restock(pond, details_for("North")), Server.ponds.remove(pond)))
    before = ann.send(Server.ponds.list())
    expect ann.send(Server.deals.deny_delivery(seen, "No truck")) fails e
      and e.message.starts_with("This pond has since been restocked or removed.")

    farm = ann.open_tab("/harvests/{id}")
    expect not farm.is_visible("Nothing was delivered")
    farm.click("Dispute")
    farm.type("Reason", "Too light")
    for step in ["Dispute it", "Accept the weight", "Accept it"] { farm.click(step) }
    expect farm.is_visible("Accepted") and ann.send(Server.ponds.list()) == before
  })
}

test "of a correction and the farm's three answers at once, just one succeeds" {
  play(() => {
    simulate(only: [], () => {
      scene = cast()
      _ = scene.take_to(:awaiting)
      seen = scene.seen()
      won = winners([
        scene.buyer.new_call(Server.deals.weigh(seen, all_medium(1))),
        scene.farmer.new_call(Server.deals.accept(seen)),
        scene.farmer.new_call(Server.deals.dispute(seen, "Too light")),
        scene.farmer.new_call(Server.deals.deny_delivery(seen, "No truck")),
      ])
      Standing { status, statement: landed, .. } = scene.latest().standing
      expect won == [
        status is :awaiting and landed == all_medium(1),
        status is :accepted and landed == all_medium(1_650),
        status is :disputed and landed == all_medium(1_650),
        status is :confirmed and landed is none,
      ]
      expect won.count(it => it) == 1
    })
  })
}

test "a new crop and a denied delivery at once never leave a price on a crop that has gone" {
  play(() => {
    simulate(only: [], () => {
      scene = cast()
      Cast { farmer: ann, pond_id, .. } = scene
      _ = scene.take_to(:awaiting)
      won = winners([
        ann.new_call(Server.deals.deny_delivery(scene.seen(), "No truck")),
        ann.new_call(Server.ponds.restock(Seen.of(own_pond(ann, pond_id)), details_for("North"))),
      ])
      expect won[0] != won[1]
    })
  })
}

test "a farmer who is made a buyer still answers their own weight, and can't correct it" {
  play(() => {
    scene = cast()
    id = scene.take_to(:awaiting)
    seen = scene.seen()
    _ = scene.buyer.send(Server.people.set_role(id_of(scene.buyer, "ann"), :buyer))
    expect scene.farmer.send(Server.harvests.one(id)).actions == [:deny_delivery, :dispute, :accept]
    expect scene.farmer.send(Server.deals.weigh(seen, all_medium(9_000))) fails e
      and e.kind is :forbidden
    scene.farmer.send(Server.deals.accept(seen))
  })
}
