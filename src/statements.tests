// A harvest is weighed and paid by grade, in deals.stet. The sums are in share/statement.tests.
import test_tabs { BrowserTab, css }
import server/scenarios { wait }
import ../share/grades { three_grades }
import ../share/statement { Statement }
import ./deals { Cast, cast }
import ./harvests { table_rows }
import ./main { play }

with scenarios, test_tabs

// Makes the deal and waits until its week. Returns the address of its screen.
fn deal_on_march_15(scene: Cast) -> Text {
  id = scene.make_the_deal()
  wait(336h)
  "/harvests/{id}"
}

// Types Small, Medium, Large, what's rejected and why, and sends the form.
fn record(office: BrowserTab, entries: [Str]) {
  labels = ["Small (kg)", "Medium (kg)", "Large (kg)", "Rejected (kg)", "Reason for rejecting"]
  for position, label in labels { office.type(label, entries[position]) }
  office.click("Record it")
}

test "a statement that makes no sense is refused in plain words" {
  play(() => {
    scene = cast()
    office = scene.buyer.open_tab(deal_on_march_15(scene))
    office.click("Record the delivery")
    for (entries, refusal) in [
      (["", "", "", "", ""], "Enter at least 1 kg in a grade."),
      (["", "", "", "30", "Soft shell"], "Enter at least 1 kg in a grade."),
      (["", "", "700", "30", ""], "Say why those kilograms were rejected."),
      (["", "", "700", "30", " "], "Say why those kilograms were rejected."),
      (["-1", "", "700", "", ""], "Enter a weight from 0 to 20,000,000 kg."),
      (["", "", "700", "-1", "Soft shell"], "Enter a weight from 0 to 20,000,000 kg."),
      (["", "1.5", "700", "", ""], "Enter a whole number."),
      (["1", "", "20000000", "", ""], "The lines add up to more than 20,000,000 kg."),
      (["", "", "20000000", "1", "Soft shell"], "The lines add up to more than 20,000,000 kg."),
    ] {
      record(office, entries)
      expect office.texts(css(".field-error, .form-error")) == [refusal]
      expect scene.latest().standing.status is :confirmed
    }

    misfit = Statement { graded: List.filled(each(2, 4), 700) }
    expect scene.buyer.send(Server.deals.weigh(scene.seen(), misfit)) fails e
      and e.message == "A statement has one line for each confirmed grade."
    record(office, ["1", "", "19999999", "", "Nothing, after all"])
    expect scene.latest().standing.statement == Statement { graded: [1, 0, 19_999_999] }
  })
}

test "equal grades are listed as the larger, and a denied delivery has its prices back" {
  play(() => {
    scene = cast()
    office = scene.buyer.open_tab(deal_on_march_15(scene))
    office.click("Record the delivery")
    record(office, ["", "900", "900", "", ""])
    office.visit("/harvests?search=5.80")
    expect table_rows(office, 8) == [
      "ann | North | Mar 15, 2027 | Large | 1,800 kg | $5.80 average | $10,440.00 | Awaiting the farm",
    ]

    scene.ann.send(Server.deals.deny_delivery(scene.seen(), "No truck"))
    expect scene.latest().standing.confirmed == three_grades(medium: 5.2, large: 6.4)
    office.visit("/harvests")
    expect table_rows(office, 8)
      == ["ann | North | Mar 15, 2027 | Large | 1,920 kg | $6.40 | $12,288.00 | Confirmed"]
    expect office.texts(css(".intake li span"))[..2] == ["1,920 kg for $12,288", "Nothing yet"]
  })
}
