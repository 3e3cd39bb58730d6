// A harvest is weighed and paid by grade, in deals.stet. The sums are in share/statement.tests.
import test_tabs { BrowserTab, css }
import server/scenarios { checkpoint, kill, start, wait }
import ../share/grades { Grade, Ladder, three_grades }
import ../share/statement { Statement }
import ../share/units { Grams, Money }
import ./deals
import ./main { play }
import ./testing/accounts { joined }
import ./testing/farms { Cast, cast, post_prices }
import ./testing/screens { table_rows }
import ./testing/values { two_grades }

with scenarios, test_tabs

// Makes the deal and waits until its week. Returns the address of its screen.
fn deal_on_march_15(scene: Cast) -> Text {
  id = scene.agree_graded_prices(2)
  wait(336h)
  "/harvests/{id}"
}

// Types Small, Medium, Large, what's rejected and why, and sends the form.
fn record(office: BrowserTab, entries: [Str]) {
  labels = ["Small (kg)", "Medium (kg)", "Large (kg)", "Rejected (kg)", "Reason for rejecting"]
  for position, label in labels { office.type(label, entries[position]) }
  office.click("Record it")
}

test "both sides see what each grade came to, at prices that a new list doesn't change" {
  play(() => {
    scene = cast()
    address = deal_on_march_15(scene)
    post_prices(scene.buyer, two_grades())
    office = scene.buyer.open_tab(address)
    office.click("Record the delivery")
    record(office, ["50", "1100", "700", "30", "Soft shell"])
    for tab in [copy office, scene.farmer.open_tab(address)] {
      expect table_rows(tab, ".latest-statement") == [
        "Small | 50 kg | $4.00 | $200.00",
        "Medium | 1,100 kg | $5.20 | $5,720.00",
        "Large | 700 kg | $6.40 | $4,480.00",
        "Rejected | 30 kg | – | Unpaid",
        "In all | 1,880 kg | – | $10,400.00",
      ]
      expect tab.has_text(css(".latest-statement"), "Soft shell")
      expect tab.texts(css(".stats dt"))[1] == "Average price"
      expect tab.texts(css(".stats dd")) == ["1,880 kg", "$5.62 a kg", "$10,400.00"]
    }

    office.visit("/harvests")
    expect table_rows(office) == [
      "ann | North | Mar 15, 2027 | Medium | 1,880 kg | $5.62 average | $10,400.00 | Awaiting the farm",
    ]
    expect office.texts(css(".intake li span"))[0] == "Nothing still to come"
    expect office.texts(css(".intake li p")) == ["1,880 kg delivered for $10,400"]
    expect scene.farmer.open_tab("/ponds/{scene.pond_id}")
      .screen()
      .contains(
        "The buyer recorded 1,880 kg, less 30 kg rejected, for $10,400.00, an average of $5.62 a kg."
      )
  })
}

test "moving kilograms between lines is a correction, and the history keeps each statement" {
  play(() => {
    scene = cast()
    address = deal_on_march_15(scene)
    first = Statement { graded: [50, 1_100, 700], rejected: 30, reason: "Soft shell" }
    scene.buyer.send(Server.deals.weigh(scene.seen(), first))
    wait(1m)
    (farm, office) = (scene.farmer.open_tab(address), scene.buyer.open_tab(address))
    (stale, since) = (Server.deals.accept(scene.seen()), checkpoint())
    farm.click("Accept the weight")
    office.click("Correct the weight")
    office.type("Medium (kg)", "1200")
    office.type("Large (kg)", "600")
    office.click("Record it")
    wait(1m)
    expect since.outgoing_calls("MAIL ann@example.com").size == 1
    expect scene.farmer.send(stale) fails e and e.code == "changed_elsewhere"
    farm.click("Accept it")
    expect scene.latest().standing.status is :awaiting
    expect table_rows(farm, "dialog").last() == "In all | 1,880 kg | – | $10,280.00"

    for step in ["Cancel", "Dispute"] { farm.click(step) }
    farm.type("Reason", "More were Large.")
    farm.click("Dispute it")
    office.reload()
    office.click("Correct the weight")
    record(office, ["50", "1000", "800", "30", "Soft shell"])
    farm.reload()
    for step in ["Accept the weight", "Accept it"] { farm.click(step) }

    for _ in 0..2 {
      expect scene.buyer.send(Server.deals.weigh(scene.seen(), first)) fails e
        and e.message == "The farm has accepted the weight, so it's final."
      kill()
      start([])
    }

    farm.reload()
    expect farm.texts(css(".stats dd")) == ["1,880 kg", "$5.69 a kg", "$10,520.00"]
    (small, rejected) = ("Small | 50 kg | $4.00 | $200.00", "Rejected | 30 kg | – | Unpaid")
    expect table_rows(farm, ".history") == [
      small,
      "Medium | 1,100 kg | $5.20 | $5,720.00",
      "Large | 700 kg | $6.40 | $4,480.00",
      rejected,
      "In all | 1,880 kg | – | $10,400.00",
      small,
      "Medium | 1,200 kg | $5.20 | $6,240.00",
      "Large | 600 kg | $6.40 | $3,840.00",
      rejected,
      "In all | 1,880 kg | – | $10,280.00",
      small,
      "Medium | 1,000 kg | $5.20 | $5,200.00",
      "Large | 800 kg | $6.40 | $5,120.00",
      rejected,
      "In all | 1,880 kg | – | $10,520.00",
    ]
    expect farm.texts(css(".history .statement p")) == List.filled(3, "Rejected for: “Soft shell”")
    other = joined("bo").open_tab(address)
    expect other.screen().contains("There's no such request.") and other.count(css("table")) == 0
  })
}

test "twenty grades can be confirmed, weighed and read on a phone" {
  set_time_limit(2m)
  play(() => {
    scene = cast()
    twenty = List.filled_by(20, i => Grade {
      id: i,
      name: "Extra-jumbo {i + 1}",
      from: Grams.units(20 * i),
      price: Money.units(100 * (i + 1)),
    })

    post_prices(scene.buyer, Ladder { grades: twenty })
    office = scene.buyer.open_tab("/harvests/{scene.ask(0)}")
    office.resize(360, 740)
    office.click("Confirm prices")
    expect not office.overflows_horizontally(css("dialog[open]"))
    for step in ["Confirm", "Record the delivery"] { office.click(step) }
    for grade in twenty { office.type("{grade.name} (kg)", "10") }
    expect not office.overflows_horizontally(css("dialog[open]"))
    office.click("Record it")

    expect office.texts(css(".stats dd")) == ["200 kg", "$10.50 a kg", "$2,100.00"]
    expect table_rows(office, ".latest-statement")[19..] == [
      "Extra-jumbo 20 | 10 kg | $20.00 | $200.00",
      "Rejected | 0 kg | – | Unpaid",
      "In all | 200 kg | – | $2,100.00",
    ]
    for part in [
      "html",
      ".latest-statement .statement > div",
      ".history .statement > div",
      ".confirmed-grades",
    ] {
      expect not office.overflows_horizontally(css(part))
    }
  })
}

test "a statement that makes no sense is refused in plain words" {
  play(() => {
    scene = cast()
    office = scene.buyer.open_tab(deal_on_march_15(scene))
    office.click("Record the delivery")
    for (entries, refusal) in [
      (["", "", "", "", ""], "Enter at least 1 kg in a grade."),
      (["", "", "", "30", "Soft shell"], "Enter at least 1 kg in a grade."),
      (["", "", "700", "30", ""], "Say why those kilograms were rejected."),
      (["", "", "700", "30", " "], "Say why those kilograms were rejected."),
      (["-1", "", "700", "", ""], "Enter a weight from 0 to 20,000,000 kg."),
      (["", "", "700", "-1", "Soft shell"], "Enter a weight from 0 to 20,000,000 kg."),
      (["", "1.5", "700", "", ""], "Enter a whole number."),
      (["1", "", "20000000", "", ""], "The lines add up to more than 20,000,000 kg."),
      (["", "", "20000000", "1", "Soft shell"], "The lines add up to more than 20,000,000 kg."),
    ] {
      record(office, entries)
      expect office.texts(css(".field-error, .form-error")) == [refusal]
      expect scene.latest().standing.status is :confirmed
    }

    misfit = Statement { graded: List.filled(each(2, 4), 700) }
    expect scene.buyer.send(Server.deals.weigh(scene.seen(), misfit)) fails e
      and e.message == "A statement has one line for each confirmed grade."
    record(office, ["1", "", "19999999", "", "Nothing, after all"])
    expect scene.latest().standing.statement == Statement { graded: [1, 0, 19_999_999] }
  })
}

test "equal grades are listed as the larger, and a denied delivery has its prices back" {
  play(() => {
    scene = cast()
    office = scene.buyer.open_tab(deal_on_march_15(scene))
    office.click("Record the delivery")
    record(office, ["", "900", "900", "", ""])
    office.visit("/harvests?search=5.80")
    expect table_rows(office) == [
      "ann | North | Mar 15, 2027 | Large | 1,800 kg | $5.80 average | $10,440.00 | Awaiting the farm",
    ]

    scene.farmer.send(Server.deals.deny_delivery(scene.seen(), "No truck"))
    expect scene.latest().standing.confirmed == three_grades(medium: 5.2, large: 6.4)
    office.visit("/harvests")
    expect table_rows(office)
      == ["ann | North | Mar 15, 2027 | Large | 1,920 kg | $6.40 | $12,288.00 | Confirmed"]
    expect office.texts(css(".intake li span"))[..2] == ["1,920 kg for $12,288", "Nothing yet"]
    expect office.count(css(".intake li p")) == 0
  })
}
