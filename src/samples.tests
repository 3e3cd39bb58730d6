import test_tabs { BrowserTab, css }
import server/scenarios
import ./account { joined }
import ./growth { march, sample }
import ./main { play }
import ./ponds { add_sampled_pond, details_for, own_pond }

fn add_by_form(tab: BrowserTab, day: Int, weight: Str) {
  tab.type("Sampled on", "{march(day)}")
  tab.type("Average weight (g)", weight)
  tab.click("Add sample")
}

fn listed(tab: BrowserTab) -> List<Text> {
  tab.texts(css(".samples tbody td")).chunks(4).map(row => row[..3].join(" | "))
}

test "samples are listed newest first with their gains, however they were entered"
    with scenarios, test_tabs {
  play(() => {
    ann = joined("ann")
    tab = ann.open_tab("/ponds/{ann.send(Server.ponds.add(details_for("North")))}")
    tab.click("New sample")
    expect tab.is_focused("Average weight (g)")
    expect tab.value("Sampled on") == "2027-03-01"
    add_by_form(tab, 1, "13.8")
    add_by_form(tab, -20, "11")
    add_by_form(tab, -6, "14")
    expect listed(tab)
      == ["Mar 1 | 13.8 g | -0.2 g", "Feb 22 | 14.0 g | 1.5 g", "Feb 8 | 11.0 g | –"]

    tab.click("Remove the sample of Feb 22")
    tab.click("Remove")
    expect listed(tab) == ["Mar 1 | 13.8 g | 0.9 g", "Feb 8 | 11.0 g | –"]
  })
}

test "each mistake in a sample is explained" with scenarios, test_tabs {
  play(() => {
    ann = joined("ann")
    tab = ann.open_tab("/ponds/{add_sampled_pond(ann)}")
    (day, weight, message) = each(
      (1, "17.2", "That day has a sample. To change it, remove it first."),
      (2, "17.2", "That day hasn't come yet."),
      (0, "0", "Enter a weight from 0.1 to 200 grams."),
    )
    add_by_form(tab, day, weight)
    expect tab.is_visible(message) and listed(tab).size == 2
  })
}

test "a late removal doesn't take the sample that replaced the one it saw" with scenarios {
  play(() => {
    ann = joined("ann")
    id = add_sampled_pond(ann)
    removal = Server.samples.remove(id, Seen.of(sample(1, 17)))
    ann.send(removal)
    ann.send(Server.samples.add(id, sample(1, 17.4)))
    expect ann.send(removal) fails e and e.code == "changed_elsewhere"
    expect own_pond(ann, id).samples == [sample(-6, 15.5), sample(1, 17.4)]
  })
}
