// What becomes of a disabled farm's requests.
import test_tabs { css }
import server/scenarios
import ../share/statement { all_medium }
import ./deals
import ./intake
import ./main { play }
import ./people
import ./harvests
import ./testing/accounts { id_of, joined }
import ./testing/farms { Cast, cast, confirming }

with scenarios

test "a disabled farm's waiting request counts nowhere and can't be confirmed, until it's enabled"
    with test_tabs {
  play(() => {
    scene = cast()
    _ = scene.ask(0)
    (buyer, ann_id, confirmation) =
      (scene.buyer, id_of(scene.buyer, "ann"), confirming(scene.seen(), 6.4))
    _ = buyer.send(Server.people.set_disabled(ann_id, true))
    office = buyer.open_tab("/harvests")
    expect office.count(css(".waiting-count")) == 0
    expect office.texts(css(".intake li span"))[0] == "Nothing yet"
    expect buyer.send(confirmation) fails e and e.message == "This farm is disabled."

    _ = buyer.send(Server.people.set_disabled(ann_id, false))
    expect scenarios.becomes_true(15s, () => office.texts(css(".waiting-count")) == ["1"])
    expect office.texts(css(".intake li span"))[0] == "1,700 kg waiting"
    buyer.send(confirmation)
  })
}

// One pond's request, which is for this week's 1,700 kg or for next week's 1,813.
data Offer { is_bos: Bool, is_for_next_week: Bool, is_confirmed: Bool }

type Offers = List<Offer> where it.size <= 4

test "the plan has every confirmed harvest, and just the enabled farms' waiting requests" (
  offers: Offers,
) {
  set_time_limit(5m)
  play(() => {
    (scene, bo) = (cast(), joined("bo"))
    Cast { buyer, farmer: ann, .. } = scene
    for number, offer in offers {
      one = scene.with_pond("{number}", farmer: if offer.is_bos { bo } else { ann })
      ahead: Size = if offer.is_for_next_week { 1 } else { 0 }
      _ = if offer.is_confirmed { one.agree_one_price(ahead) } else { one.ask(ahead) }
    }

    for (is_ann_disabled, is_bo_disabled) in [
      (true, false), (true, true), (false, true), (false, false),
    ] {
      _ = buyer.send(Server.people.set_disabled(id_of(buyer, "ann"), is_ann_disabled))
      _ = buyer.send(Server.people.set_disabled(id_of(buyer, "bo"), is_bo_disabled))
      waiting = offers.filter(
        it => not it.is_confirmed and not (if it.is_bos { is_bo_disabled } else { is_ann_disabled })
      )
      expect buyer.send(Server.harvests.waiting_count()) == waiting.size
      weeks = buyer.send(Server.intake.by_week())
      for (week, is_next, kilos) in [(weeks[0], false, 1_700), (weeks[1], true, 1_813)] {
        expect week.waiting == kilos * waiting.count(it => it.is_for_next_week == is_next)
        expect week.confirmed
          == kilos * offers.count(it => it.is_confirmed and it.is_for_next_week == is_next)
      }
    }
  })
}

test "a disabled farm's request can be declined, and its confirmed harvest weighed" with test_tabs {
  play(() => {
    offered = cast()
    (buyer, sold) = (offered.buyer, offered.with_pond("South"))
    _ = (offered.ask(0), sold.agree_one_price(0))
    weighing = Server.deals.weigh(sold.seen(), all_medium(1_650))
    _ = buyer.send(Server.people.set_disabled(id_of(buyer, "ann"), true))
    buyer.send(weighing)

    office = buyer.open_tab("/harvests")
    office.click("South")
    expect office.is_visible("Awaiting the farm") and not office.screen().contains("is disabled")
    office.back()
    office.click("North")
    expect office.is_visible(
      "This farm is disabled, so its request isn't counted and can't be confirmed."
    )
    expect not office.is_visible("Confirm prices")
    office.click("Decline")
    office.type("Reason", "Made up")
    office.click("Decline it")
    expect office.is_visible("Declined") and not office.screen().contains("This farm is disabled")
  })
}
