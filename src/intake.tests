import test_tabs { css }
import server/scenarios
import ../share/statement { Statement, all_medium }
import ./deals
import ./main { play }
import ./people
import ./testing/accounts { id_of, joined }
import ./testing/farms { cast }

with scenarios, test_tabs

test "a buyer sees each week's confirmed and waiting weight, without what's withdrawn" {
  play(() => {
    (anns, bo) = (cast(), joined("bo"))
    bos = ["A", "B", "C", "D"].map(name => anns.with_pond(name, farmer: bo))
    _ = (
      anns.agree_one_price(2),
      bos[0].agree_one_price(2),
      bos[1].ask(2),
      bos[2].ask(0),
      bos[3].ask(1),
    )
    bo.send(Server.deals.withdraw(bos[3].seen()))

    tab = anns.buyer.open_tab("/harvests")
    expect tab.texts(css(".intake strong"))[..3] == ["This week", "Mar 8", "Mar 15"]
    expect tab.texts(css(".intake li span"))[..4] == [
      "1,700 kg waiting",
      "Nothing yet",
      "3,840 kg for $24,576, 1,920 kg waiting",
      "Nothing yet",
    ]

    // The busiest week has 5,760 kg.
    expect tab.attribute(css(".intake li:nth-child(1) rect.waiting"), "width") == "29"
    expect tab.attribute(css(".intake li:nth-child(3) rect.waiting"), "width") == "100"
    expect tab.attribute(css(".intake li:nth-child(3) rect.confirmed"), "width") == "66"

    expect bo.open_tab("/harvests").count(css(".intake")) == 0
    expect bo.send(Server.intake.by_week()) fails e and e.kind is :forbidden
  })
}

test "a week has each delivery's last statement, accepted or not, apart from what's to come" {
  play(() => {
    scene = cast()
    ponds = ["A", "B", "C", "D"].map(name => scene.with_pond(name))
    _ = scene.ask(0)
    for pond in ponds { _ = pond.agree_one_price(0) }
    for pond in ponds[..3] {
      scene.buyer.send(Server.deals.weigh(pond.seen(), all_medium(1_000)))
    }

    corrected = Statement { graded: [100, 0, 200], rejected: 7, reason: "Soft shell" }
    scene.buyer.send(Server.deals.weigh(ponds[0].seen(), corrected))
    scene.farmer.send(Server.deals.dispute(ponds[1].seen(), "Too light"))
    scene.farmer.send(Server.deals.accept(ponds[2].seen()))

    tab = scene.buyer.open_tab("/harvests")
    expect tab.texts(css(".intake li p")) == ["2,307 kg delivered for $14,720"]
    expect tab.texts(css(".intake li span"))[..2]
      == ["Still to come: 1,700 kg for $10,880, 1,700 kg waiting", "Nothing yet"]
    expect tab.attribute(css(".intake li:nth-child(1) rect.delivered"), "width") == "40"
    expect tab.attribute(css(".intake li:nth-child(1) rect.confirmed"), "width") == "70"

    _ = scene.buyer.send(Server.people.set_disabled(id_of(scene.buyer, "ann"), true))
    expect scene.buyer.send(Server.intake.by_week())[0].delivered == 2_307
  })
}
