import calls { Edit }
import test_tabs { BrowserTab, css }
import server/scenarios { becomes_true, wait }
import ./account { joined }
import ./deals { Cast, cast }
import ./growth { march, sample }
import ./main { play }
import ./ponds { Details, add_sampled_pond, details_for, own_pond }
import ./undo { report, restocking, undoing }
import ./undo_screens { estimates, open_north }

fn add_by_form(tab: BrowserTab, day: Int, weight: Str) {
  tab.type("Sampled on", "{march(day)}")
  tab.type("Average weight (g)", weight)
  tab.click("Add sample")
}

fn listed(tab: BrowserTab) -> List<Text> {
  tab.texts(css(".samples tbody td")).chunks(4).map(row => row[..3].join(" | "))
}

test "samples are listed newest first with their gains, however they were entered"
    with scenarios, test_tabs {
  play(() => {
    ann = joined("ann")
    tab = ann.open_tab("/ponds/{ann.send(Server.ponds.add(details_for("North")))}")
    tab.click("New sample")
    expect tab.is_focused("Average weight (g)")
    expect tab.value("Sampled on") == "2027-03-01"
    add_by_form(tab, 1, "13.8")
    add_by_form(tab, -20, "11")
    add_by_form(tab, -6, "14")
    expect listed(tab)
      == ["Mar 1 | 13.8 g | -0.2 g", "Feb 22 | 14.0 g | 1.5 g", "Feb 8 | 11.0 g | –"]

    tab.click("Remove the sample of Feb 22")
    tab.click("Remove")
    expect listed(tab) == ["Mar 1 | 13.8 g | 0.9 g", "Feb 8 | 11.0 g | –"]
  })
}

test "each mistake in a sample is explained" with scenarios, test_tabs {
  play(() => {
    ann = joined("ann")
    tab = ann.open_tab("/ponds/{add_sampled_pond(ann)}")
    (day, weight, message) = each(
      (1, "17.2", "That day has a sample. To change it, remove it first."),
      (2, "17.2", "That day hasn't come yet."),
      (0, "0", "Enter a weight from 0.1 to 200 grams."),
    )
    add_by_form(tab, day, weight)
    expect tab.is_visible(message) and listed(tab).size == 2
  })
}

test "a late removal doesn't take the sample that replaced the one it saw" with scenarios {
  play(() => {
    ann = joined("ann")
    id = add_sampled_pond(ann)
    removal = Server.samples.remove(id, Seen.of(sample(1, 17)))
    ann.send(removal)
    ann.send(Server.samples.add(id, sample(1, 17.4)))
    expect ann.send(removal) fails e and e.code == "changed_elsewhere"
    expect own_pond(ann, id).samples == [sample(-6, 15.5), sample(1, 17.4)]
  })
}

// ## A crop that changes meanwhile

const not_added =
  "This pond's crop has changed, so the sample wasn't added. Check the pond, and enter it again."

const not_removed = "This pond's crop has changed, so nothing was removed. Check it, and try again."

// Waits until the screen shows the crop that's in the pond.
fn refresh(tab: BrowserTab, scene: Cast) {
  alive = report(scene).pond.details.estimates.stock.alive.with_commas()
  expect becomes_true(30s, () => estimates(tab)[0].starts_with(alive))
}

fn rename(scene: Cast, name: Str) {
  details = report(scene).pond.details
  _ = scene.ann.send(Server.ponds.update(scene.pond_id, Edit.of(details, Details {
    ..details,
    name,
  })))
}

test "a sample that was typed for a crop isn't added to the one that an undo brings back"
    with scenarios, test_tabs {
  play(() => {
    scene = cast()
    scene.ann.send(restocking(scene))
    wait(168h)
    tab = open_north(scene)
    tab.type("Average weight (g)", "1.0")
    scene.ann.send(undoing(scene))
    if each(false, true) { refresh(tab, scene) }
    tab.click("Add sample")
    expect report(scene).pond.samples == [sample(-6, 15.5), sample(1, 17)]
    expect tab.is_visible(not_added) and tab.value("Average weight (g)") == ""
    expect listed(tab).size == 2 and tab.texts(css(".tag .wide-only"))[0] == "$9,065"

    tab.type("Average weight (g)", "18.5")
    rename(scene, "North A")
    if each(false, true) {
      expect becomes_true(30s, () => tab.texts(css("h1")) == ["North A"])
    }

    tab.click("Add sample")
    expect listed(tab)[0] == "Mar 8 | 18.5 g | 1.5 g" and not tab.is_visible(not_added)
  })
}

test "a sample that was typed for a crop isn't added to a new one" with scenarios, test_tabs {
  play(() => {
    scene = cast()
    wait(168h)
    tab = open_north(scene)
    tab.type("Average weight (g)", "18.5")
    scene.ann.send(restocking(scene))
    if each(false, true) { refresh(tab, scene) }
    tab.click("Add sample")
    expect report(scene).pond.samples.is_empty() and tab.is_visible(not_added)
  })
}

test "a question about one crop's sample doesn't remove another's" with scenarios, test_tabs {
  play(() => {
    scene = cast()
    scene.ann.send(restocking(scene))
    tab = open_north(scene)
    add_by_form(tab, 1, "17.0")
    tab.click("Remove the sample of Mar 1")
    scene.ann.send(undoing(scene))
    if each(false, true) { refresh(tab, scene) }
    tab.click("Remove")
    expect report(scene).pond.samples == [sample(-6, 15.5), sample(1, 17)]
    expect tab.is_visible(not_removed) and listed(tab).size == 2
  })
}
