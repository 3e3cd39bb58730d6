import test_tabs { css }
import server/scenarios
import ./account { joined }
import ./deals { Cast, cast }
import ./main { play }
import ./ponds { add_sampled_pond, details_for }

with scenarios, test_tabs

test "a buyer sees each week's confirmed and waiting weight, without what's withdrawn" {
  play(() => {
    (anns, bo) = (cast(), joined("bo"))
    bos = ["A", "B", "C", "D"].map(name => {
      Cast { buyer: anns.buyer, ann: bo, pond_id: add_sampled_pond(bo, details_for(name)) }
    })

    _ = (anns.agree(2), bos[0].agree(2), bos[1].ask(2), bos[2].ask(0), bos[3].ask(1))
    bo.send(Server.deals.withdraw(bos[3].seen()))

    tab = anns.buyer.open_tab("/harvests")
    expect tab.texts(css(".intake strong"))[..3] == ["This week", "Mar 8", "Mar 15"]
    expect tab.texts(css(".intake li span"))[..4] == [
      "1,700 kg waiting",
      "Nothing yet",
      "3,840 kg for $24,576, 1,920 kg waiting",
      "Nothing yet",
    ]

    // The busiest week has 5,760 kg.
    expect tab.attribute(css(".intake li:nth-child(1) rect.waiting"), "width") == "29"
    expect tab.attribute(css(".intake li:nth-child(3) rect.waiting"), "width") == "100"
    expect tab.attribute(css(".intake li:nth-child(3) rect.confirmed"), "width") == "66"

    expect bo.open_tab("/harvests").count(css(".intake")) == 0
    expect bo.send(Server.intake.by_week()) fails e and e.kind is :forbidden
  })
}
