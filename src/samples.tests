import calls { Edit }
import test_server { NetworkMode }
import test_tabs { BrowserTab, css }
import zone
import server/scenarios { becomes_true, wait }
import ./main { play }
import ./ponds { Details }
import ./testing/accounts { joined }
import ./testing/farms { Cast, add_sample, add_sampled_pond, cast, own_pond }
import ./testing/screens { add_sample_by_form, estimates, open_north, table_rows }
import ./testing/values { details_for, sample }

test "samples are listed newest first with their gains, however they were entered"
    with scenarios, test_tabs {
  play(() => {
    ann = joined("ann")
    tab = ann.open_tab("/ponds/{ann.send(Server.ponds.add(details_for("North")))}")
    tab.click("New sample")
    expect tab.is_focused("Average weight (g)")
    expect tab.value("Sampled on") == "2027-03-01"
    add_sample_by_form(tab, 1, "13.8")
    add_sample_by_form(tab, -20, "11")
    add_sample_by_form(tab, -6, "14")
    expect table_rows(tab, ".samples")
      == ["Mar 1 | 13.8 g | -0.2 g", "Feb 22 | 14.0 g | 1.5 g", "Feb 8 | 11.0 g | –"]

    tab.click("Remove the sample of Feb 22")
    tab.click("Remove")
    expect table_rows(tab, ".samples") == ["Mar 1 | 13.8 g | 0.9 g", "Feb 8 | 11.0 g | –"]
  })
}

test "a sample is added and removed once, whatever the network does" with scenarios, test_tabs {
  play(() => {
    (tab, fault) = (open_north(cast()), each(NetworkMode.lost_request(1), :lost_reply(1)))
    tab.set_network(fault)
    add_sample_by_form(tab, 0, "16.8")
    wait(45s)
    expect table_rows(tab, ".samples").size == 3 and tab.value("Average weight (g)") == ""
    for step in ["Remove the sample of Feb 28", "Cancel", "Remove the sample of Feb 22"] {
      tab.click(step)
    }

    tab.set_network(fault)
    tab.click("Remove")
    wait(45s)
    expect table_rows(tab, ".samples") == ["Mar 1 | 17.0 g | 1.4 g", "Feb 28 | 16.8 g | –"]
  })
}

test "each mistake in a sample is explained" with scenarios, test_tabs {
  play(() => {
    ann = joined("ann")
    tab = ann.open_tab("/ponds/{add_sampled_pond(ann)}")
    (day, weight, message) = each(
      (1, "17.2", "That day has a sample. To change it, remove it first."),
      (2, "17.2", "That day hasn't come yet."),
      (0, "0", "Enter a weight from 0.1 to 200 grams."),
    )
    add_sample_by_form(tab, day, weight)
    expect tab.is_visible(message) and table_rows(tab, ".samples").size == 2
  })
}

test "a late removal doesn't take the sample that replaced the one it saw" with scenarios {
  play(() => {
    ann = joined("ann")
    id = add_sampled_pond(ann)
    removal = Server.samples.remove(id, Seen.of(1), Seen.of(sample(1, 17)))
    ann.send(removal)
    add_sample(ann, id, sample(1, 17.4))
    expect ann.send(removal) fails e and e.code == "changed_elsewhere"
    expect own_pond(ann, id).samples == [sample(-6, 15.5), sample(1, 17.4)]
  })
}

// ## A crop that changes meanwhile

const not_added =
  "This pond's crop has changed, so the sample wasn't added. Check the pond, and enter it again."

const not_removed = "This pond's crop has changed, so nothing was removed. Check it, and try again."

// Waits until the screen shows the crop that's in the pond.
fn refresh(tab: BrowserTab, scene: Cast) {
  alive = scene.report().pond.details.estimates.stock.alive.with_commas()
  expect becomes_true(30s, () => estimates(tab)[0].starts_with(alive))
}

fn rename(scene: Cast, name: Str) {
  details = scene.report().pond.details
  _ = scene.farmer.send(Server.ponds.update(scene.pond_id, Edit.of(details, Details {
    ..details,
    name,
  })))
}

test "a sample that was typed for a crop isn't added to the one that an undo brings back"
    with scenarios, test_tabs {
  play(() => {
    scene = cast()
    scene.farmer.send(scene.restocking())
    wait(168h)
    tab = open_north(scene)
    tab.type("Average weight (g)", "1.0")
    scene.farmer.send(scene.undoing())
    if each(false, true) { refresh(tab, scene) }
    tab.click("Add sample")
    expect scene.report().pond.samples == [sample(-6, 15.5), sample(1, 17)]
    expect tab.is_visible(not_added) and tab.value("Average weight (g)") == ""
    expect table_rows(tab, ".samples").size == 2
      and tab.texts(css(".tag .wide-only"))[0] == "$9,065"

    tab.type("Average weight (g)", "18.5")
    rename(scene, "North A")
    if each(false, true) {
      expect becomes_true(30s, () => tab.texts(css("h1")) == ["North A"])
    }

    tab.click("Add sample")
    expect table_rows(tab, ".samples")[0] == "Mar 8 | 18.5 g | 1.5 g"
      and not tab.is_visible(not_added)
  })
}

test "a sample that was typed for a crop isn't added to a new one" with scenarios, test_tabs {
  play(() => {
    scene = cast()
    wait(168h)
    tab = open_north(scene)
    tab.type("Average weight (g)", "18.5")
    scene.farmer.send(scene.restocking())
    if each(false, true) { refresh(tab, scene) }
    tab.click("Add sample")
    expect scene.report().pond.samples.is_empty() and tab.is_visible(not_added)
    expect tab.screen().lines().count(line => line.contains(not_added)) == 1
  })
}

test "a question about one crop's sample doesn't remove another's" with scenarios, test_tabs {
  play(() => {
    scene = cast()
    scene.farmer.send(scene.restocking())
    tab = open_north(scene)
    add_sample_by_form(tab, 1, "17.0")
    tab.click("Remove the sample of Mar 1")
    scene.farmer.send(scene.undoing())
    if each(false, true) { refresh(tab, scene) }
    tab.click("Remove")
    expect scene.report().pond.samples == [sample(-6, 15.5), sample(1, 17)]
    expect tab.is_visible(not_removed) and table_rows(tab, ".samples").size == 2
  })
}

test "the farmer is told that the crop has changed, even if the one that's back has been weighed"
    with scenarios, test_tabs {
  play(() => {
    scene = cast()
    _ = scene.take_to(:awaiting)
    weighed = scene.report()
    scene.retype_crop()
    tab = open_north(scene)
    (is_removal, has_refreshed) = each((false, false), (true, false), (true, true))
    if is_removal {
      tab.click("Remove the sample of Mar 1")
    } else {
      tab.type("Average weight (g)", "1.0")
    }

    scene.farmer.send(scene.undoing())
    if has_refreshed {
      expect becomes_true(30s, () => tab.count(css(".samples")) == 0)
    }

    tab.click(if is_removal { "Remove" } else { "Add sample" })
    expect scene.report() == weighed and becomes_true(30s, () => tab.count(css(".samples")) == 0)
    expect tab.is_visible(if is_removal { not_removed } else { not_added })
  })
}

test "a reload only puts a sample's typing back for the crop that it was for"
    with scenarios, test_tabs {
  play(() => {
    scene = cast()
    (tab, has_changed) = (open_north(scene), each(false, true))
    tab.type("Average weight (g)", "18.5")
    if has_changed { scene.retype_crop() }
    if each(false, true) { wait(15s) }
    tab.reload()
    expect tab.value("Average weight (g)") == (if has_changed { "" } else { "18.5" })

    // What's put back is still for that crop.
    if not has_changed {
      scene.farmer.send(scene.restocking())
      refresh(tab, scene)
      tab.click("Add sample")
      expect scene.report().pond.samples.is_empty() and tab.is_visible(not_added)
    }
  })
}

test "typing that was erased before the crop changed doesn't stop the next sample"
    with scenarios, test_tabs {
  play(() => {
    scene = cast()
    tab = open_north(scene)
    for typed in ["18.5", ""] { tab.type("Average weight (g)", typed) }
    scene.farmer.send(scene.restocking())
    refresh(tab, scene)
    tab.type("Average weight (g)", "1.0")
    tab.click("Add sample")
    expect table_rows(tab, ".samples") == ["Mar 1 | 1.0 g | –"]
  })
}

// What happens between starting on a sample and pressing the button.
type Meanwhile = new_crop | lookalike_crop | undo | new_name | other_sample | screen_refreshes

data Errand { is_removal: Bool, meanwhile: List<Meanwhile> } where meanwhile.size <= 4
type Errands = List<Errand> where it.size <= 3

// Crops are told apart by the order in which they were started, whatever they look like.
data Crops { current: Int = 1, earlier: Int? = none, started: Int = 1 }

fn Crops.follow(edit self, scene: Cast, event: Meanwhile, step: Size) {
  match event {
    :new_crop | :lookalike_crop => {
      if event is :new_crop { scene.farmer.send(scene.restocking()) } else { scene.retype_crop() }
      self = Crops { current: @started + 1, earlier: @current, started: @started + 1 }
    }
    :undo => {
      current = @earlier else return
      scene.farmer.send(scene.undoing())
      self = Crops { ..self, current, earlier: none }
    }
    :new_name => rename(scene, "North {step}")
    :other_sample => add_sample(scene.farmer, scene.pond_id, sample(-100 - step, 2))
    :screen_refreshes => wait(15s)
  }
}

fn check_errands(errands: [Errand]) {
  play(() => {
    scene = cast()
    scene.retype_crop()
    tab = open_north(scene)
    var crops = Crops { current: 2, earlier: 1, started: 2 }
    for round, errand in errands {
      (meant, shown) = (crops.current, scene.report().pond.samples)
      removed = if errand.is_removal { shown.last() } else { none }
      typed = sample(-10 - round, 9)
      if removed is some(it) {
        tab.click("Remove the sample of {zone.format("%b %-d", it.day.start_of_day())}")
      } else {
        tab.type("Sampled on", "{typed.day}")
        tab.type("Average weight (g)", "9")
      }

      for step, event in errand.meanwhile { crops.follow(scene, event, 4 * round + step) }
      before = scene.report().pond.samples
      tab.click(if removed is none { "Add sample" } else { "Remove" })
      after = scene.report().pond.samples
      if crops.current != meant {
        expect after == before
          and tab.is_visible(if removed is none { not_added } else { not_removed })
      } else if removed is some(gone) {
        expect after == before.filter(it => it != gone)
      } else {
        expect after == (before + [typed]).sorted_by(it => it.day)
      }

      wait(15s)
    }
  })
}

test "a sample changes the crop that was shown when it was begun, or else is refused" (
  errands: Errands,
) with scenarios, test_tabs {
  set_time_limit(5m)
  check_errands(errands)
}

test "the same goes for each change that's then undone or shown, and for the next sample"
    with scenarios, test_tabs {
  set_time_limit(5m)
  is_removal = each(false, true)
  meanwhile: List<Meanwhile> = [each(Meanwhile.all), each(:undo, :screen_refreshes)]
  check_errands([Errand { is_removal, meanwhile }, Errand { is_removal, meanwhile: [] }])
}
