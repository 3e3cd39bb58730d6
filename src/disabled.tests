// What becomes of a disabled farm's requests.
import test_tabs { css }
import server/scenarios
import ./deals { cast }
import ./main { play }
import ./people { id_of }

with scenarios

test "a disabled farm's waiting request counts nowhere and can't be confirmed, until it's enabled"
    with test_tabs {
  play(() => {
    scene = cast()
    _ = scene.ask(0)
    (buyer, ann_id, confirming) =
      (scene.buyer, id_of(scene.buyer, "ann"), Server.deals.confirm(scene.seen(), 6.4, ""))
    buyer.send(Server.people.set_disabled(ann_id, true))
    office = buyer.open_tab("/harvests")
    expect office.count(css(".waiting-count")) == 0
    expect office.texts(css(".intake li span"))[0] == "Nothing yet"
    expect buyer.send(confirming) fails e and e.message == "This farm is disabled."

    buyer.send(Server.people.set_disabled(ann_id, false))
    expect scenarios.becomes_true(15s, () => office.texts(css(".waiting-count")) == ["1"])
    expect office.texts(css(".intake li span"))[0] == "1,700 kg waiting"
    buyer.send(confirming)
  })
}
