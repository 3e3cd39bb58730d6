// What becomes of a confirmed harvest, in deals.stet.
import calls { Edit, Seen }
import test_tabs { css }
import server/scenarios { kill, start, wait }
import ../share/grades { three_grades }
import ../share/statement { all_medium }
import ./account
import ./deals
import ./harvests
import ./harvests
import ./main { play }
import ./ponds
import ./testing/accounts { joined, joined_as }
import ./testing/farms { Cast, add_sample, asking, cast, confirming, own_pond, post_prices }
import ./testing/screens { table_rows }
import ./testing/values { details_for, march, sample }

with scenarios

test "only a buyer records a delivery, once there's a price and its week has begun" {
  play(() => {
    scene = cast()
    _ = scene.ask(1)
    expect scene.buyer.send(Server.deals.weigh(scene.seen(), all_medium(1_800))) fails e
      and e.message == "No price has been confirmed yet."
    scene.buyer.send(confirming(scene.seen(), 5))
    weighing = Server.deals.weigh(scene.seen(), all_medium(1_800))
    expect scene.buyer.send(weighing) fails e and e.message == "Its week hasn't begun yet."
    wait(168h)
    expect scene.farmer.send(weighing) fails e and e.kind is :forbidden
    expect scene.buyer.send(Server.deals.weigh(scene.seen(), all_medium(0))) fails e
      and e.kind is :invalid
    scene.buyer.send(weighing)

    // A second buyer, whose screen doesn't have that weight yet, can't replace it unawares.
    expect scene.buyer.send(weighing) fails e and e.code == "changed_elsewhere"
  })
}

test "a crop that has been delivered can't be offered again, or called off" {
  play(() => {
    scene = cast()
    again = asking(scene.farmer, scene.pond_id, 1)
    _ = scene.take_to(:awaiting)
    expect scene.farmer.send(again) fails e and e.message.contains("already been requested")
    expect scene.farmer.send(Server.deals.call_off(scene.seen(), "Oops")) fails e
      and e.message == "A weight has been recorded, and awaits the farm."
  })
}

test "a buyer can only call off a harvest once its week has passed" {
  play(() => {
    scene = cast()
    _ = scene.agree_one_price(1)
    calling_off = Server.deals.call_off(scene.seen(), "Nothing came.")
    expect joined("bo").send(calling_off) fails e and e.kind is :not_found
    for _ in 0..2 {
      expect scene.buyer.send(calling_off) fails e
        and e.message == "The price holds until its week ends."
      wait(168h)
    }

    scene.buyer.send(calling_off)
    expect scene.latest().standing.status is :canceled
  })
}

test "a week ends at the packing house's midnight, however far east or west that is" {
  play(() => {
    sold = cast()
    offered = sold.with_pond("South")
    _ = (sold.agree_one_price(0), offered.ask(0))
    (zone, offset) = each(("TZ=LINT-14", 14h), ("TZ=AOE12", -12h))
    kill()
    start([zone])

    wait(march(8).start_of_day() - offset - 1m - Clock.now())
    calling_off = Server.deals.call_off(sold.seen(), "Nothing came.")
    expect sold.buyer.send(calling_off) fails e and e.kind is :forbidden
    sold.buyer.send(confirming(offered.seen(), 5))
    wait(2m)
    sold.buyer.send(calling_off)
  })
}

test "a farmer calls off a harvest, and the pond is valued at list prices again" with test_tabs {
  play(() => {
    scene = cast()
    _ = scene.agree_one_price(2)
    tab = scene.farmer.open_tab("/ponds/{scene.pond_id}")
    tab.click("Call off")
    tab.type("Reason", "They're molting.")
    tab.click("Call it off")
    expect tab.is_visible(
      "The harvest in the week of Mar 15 was called off. You can ask for another."
    )
    expect tab.is_enabled("Mar 15: $11,080, close to the edge, $8,200 at $5.00")
      and tab.is_enabled("Request this harvest")
    expect table_rows(scene.buyer.open_tab("/harvests?shelf=closed"))
      == ["ann | North | Mar 15, 2027 | Large | 1,920 kg | $6.40 | – | Called off"]
  })
}

test "a farm can't call a harvest off in the buyer's name" with test_tabs {
  play(() => {
    scene = cast()
    id = scene.agree_one_price(0)
    _ = scene.farmer.send(Server.account.rename(Edit.of("ann", "Admin")))
    scene.farmer.send(Server.deals.call_off(scene.seen(), "We're full."))
    _ = scene.farmer.send(Server.account.rename(Edit.of("Admin", "ann")))
    office = scene.buyer.open_tab("/harvests/{id}")
    expect office.texts(css(".history li"))[2].contains("For the farm")
  })
}

test "a buyer can't pass as a colleague or as the farm, and farms aren't told addresses"
    with test_tabs {
  play(() => {
    (scene, (bea, _)) = (cast(), joined_as("bea", :buyer))
    id = scene.agree_one_price(0)
    _ = bea.send(Server.account.rename(Edit.of("bea", each("Admin", "ann"))))
    bea.send(Server.deals.weigh(scene.seen(), all_medium(1)))
    expect scene.buyer.open_tab("/harvests/{id}").texts(css(".history .side")) == [
      "For the farm",
      "For the packing house, admin@example.com",
      "For the packing house, bea@example.com",
    ]
    expect scene.farmer.open_tab("/harvests/{id}").texts(css(".history .side"))
      == ["For the farm", "For the packing house", "For the packing house"]
  })
}

test "a delivery is paid at the confirmed price, and its weight can be corrected" with test_tabs {
  play(() => {
    scene = cast()
    office = scene.buyer.open_tab("/harvests/{scene.agree_one_price(0)}")
    post_prices(scene.buyer, three_grades(medium: 4.1))
    entries = [
      ("Record the delivery", "165", "165 kg in all, and comes to $1,056.00"),
      ("Correct the weight", "1651", "1,651 kg in all, and comes to $10,566.40"),
    ]
    for (button, kilos, sums) in entries {
      office.click(button)
      office.type("Medium (kg)", kilos)
      expect office.is_visible("That's {sums}.")
      office.click("Record it")
    }

    expect office.texts(css(".stats dd")) == ["1,651 kg", "$6.40 a kg", "$10,566.40"]
    expect office.texts(css(".history strong"))[2..]
      == ["Weighed at 165 kg by Admin", "Weighed at 1,651 kg by Admin"]
    farm = scene.farmer.open_tab("/ponds/{scene.pond_id}")
    farm.click("Accept the weight")
    farm.click("Accept it")
    expect farm.is_visible("You delivered 1,651 kg for $10,566.40, an average of $6.40 a kg.")
    farm.visit("/harvests?shelf=closed")
    expect table_rows(farm)
      == ["North | Mar 1, 2027 | Medium | 1,651 kg | $6.40 average | $10,566.40 | Accepted"]
  })
}

test "a harvested pond has no forecast until a new crop has its own two samples" with test_tabs {
  play(() => {
    scene = cast()
    Cast { buyer, farmer: ann, pond_id } = scene
    first = scene.agree_one_price(0)
    restocking = Server.ponds.restock(Seen.of(own_pond(ann, pond_id)), details_for("North"))
    expect ann.send(restocking) fails e and e.message.starts_with("The buyer is expecting")
    buyer.send(Server.deals.weigh(scene.seen(), all_medium(1_650)))
    expect add_sample(ann, pond_id, sample(0, 2)) fails e
      and e.message == "This pond has been harvested. Start a new crop first."

    tab = ann.open_tab("/ponds/{pond_id}")
    expect tab.is_visible("Ready for a new crop") and tab.count(css(".chart")) == 0
    tab.click("Start a new crop")
    tab.type("Shrimp alive", "150000")
    tab.type("Losses per week (%)", "0")
    tab.type("Feed per day ($)", "20")
    tab.click("Start")
    expect tab.is_visible("A forecast needs two samples")
      and not tab.is_visible("Awaiting the farm")
    expect ann.send(restocking) fails e and e.code == "changed_elsewhere"

    for small in [sample(-6, 1), sample(1, 2)] { add_sample(ann, pond_id, small) }
    _ = scene.ask(0)
    expect scene.latest().terms.projection.kilos == 300
    expect ann.send(Server.harvests.one(first)).standing.statement == all_medium(1_650)
  })
}

test "a confirmed harvest whose week has passed keeps its price, and says what to do"
    with test_tabs {
  play(() => {
    scene = cast()
    _ = scene.agree_one_price(0)
    wait(168h)
    tab = scene.farmer.open_tab("/ponds/{scene.pond_id}")
    expect tab.is_visible("The delivery hasn't been recorded yet") and not tab.is_visible("Agreed")
    scene.buyer.send(Server.deals.weigh(scene.seen(), all_medium(1_700)))
    expect scene.latest().price == 6.4
  })
}
