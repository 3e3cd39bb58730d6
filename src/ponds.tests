import test_tabs { BrowserTab, css }
import server/scenarios { anonymous }
import ../share/units { Money, Percent }
import ./main { play }
import ./people
import ./samples
import ./testing/accounts { id_of, joined, signed_in }
import ./testing/farms { Cast, add_sample, add_sampled_pond, cast, own_pond }
import ./testing/screens { open_north }
import ./testing/values { details_for, march, new_crop, sample }

test "nobody else can open, edit or remove a farm's pond" with scenarios {
  play(() => {
    ann = joined("ann")
    id = add_sampled_pond(ann)
    pond = own_pond(ann, id)
    for (other, kind) in [
      (joined("bo"), calls.CallErrorKind.not_found),
      (signed_in("admin"), calls.CallErrorKind.forbidden),
    ] {
      change = Edit.of(pond.details, details_for("Mine"))
      expect other.send(Server.ponds.one(id)) fails e and e.kind == kind
      expect other.send(Server.ponds.update(id, change)) fails e and e.kind == kind
      expect other.send(Server.ponds.remove(Seen.of(pond))) fails e and e.kind == kind
      expect other.send(Server.samples.add(id, Seen.of(pond.crop), sample(0, 9))) fails e
        and e.kind == kind
      expect other.send(
        Server.samples.remove(id, Seen.of(pond.crop), Seen.of(pond.samples[0]))
      ) fails e and e.kind == kind
    }

    expect own_pond(ann, id) == pond
  })
}

test "a screen that's out of date can't overwrite or remove a pond" with scenarios {
  play(() => {
    ann = joined("ann")
    id = add_sampled_pond(ann)
    seen = own_pond(ann, id)
    _ = ann.send(Server.ponds.update(id, Edit.of(seen.details, details_for("North", 3))))
    expect ann.send(Server.ponds.update(id, Edit.of(seen.details, details_for("North", 4)))) fails e
      and e.code == "changed_elsewhere"
    expect ann.send(Server.ponds.remove(Seen.of(seen))) fails e and e.code == "changed_elsewhere"
  })
}

test "nor can it restock or remove a new crop that looks the same" with scenarios {
  play(() => {
    scene = cast()
    seen = scene.report().pond
    scene.retype_crop()
    before = scene.report()
    expect before.pond.details == seen.details and before.pond.samples == seen.samples
    stale =
      each(Server.ponds.restock(Seen.of(seen), new_crop()), Server.ponds.remove(Seen.of(seen)))
    expect scene.farmer.send(stale) fails e and e.code == "changed_elsewhere"
    expect scene.report() == before
  })
}

test "a farm's list has only its own ponds, and a buyer has none" with scenarios {
  play(() => {
    (ann, bo, admin) = (joined("ann"), joined("bo"), signed_in("admin"))
    for name in ["North", "East"] { _ = ann.send(Server.ponds.add(details_for(name))) }
    _ = bo.send(Server.ponds.add(details_for("North")))
    expect ann.send(Server.ponds.list()).reports.map(it => it.pond.details.name)
      == ["North", "East"]
    expect bo.send(Server.ponds.list()).reports.size == 1
    expect admin.send(Server.ponds.list()) fails e and e.kind is :forbidden
    expect admin.send(Server.ponds.add(details_for("West"))) fails e and e.kind is :forbidden
    expect anonymous().send(Server.ponds.list()) fails e and e.kind is :signed_out
  })
}

test "a farmer who is made a buyer can't open their ponds until they're a farmer again"
    with scenarios, test_tabs {
  play(() => {
    scene = cast()
    (before, ann_id) = (scene.farmer.send(Server.ponds.list()), id_of(scene.buyer, "ann"))
    _ = scene.buyer.send(Server.people.set_role(ann_id, :buyer))
    expect open_north(scene).is_visible("Ponds are private to the farms that have them.")
    _ = scene.buyer.send(Server.people.set_role(ann_id, :farmer))
    expect scene.farmer.send(Server.ponds.list()) == before
  })
}

test "today is the packing house's, and not UTC's" with scenarios {
  play(() => {
    ann = joined("ann")
    expect ann.send(Server.ponds.list()).today == march(1)
    scenarios.kill()
    scenarios.start(["TZ=HST10"])
    expect ann.send(Server.ponds.list()).today == march(0)
  })
}

// ## Through the page

fn fill_pond(tab: BrowserTab, name: Str) {
  tab.click("Add a pond")
  tab.type("Pond name", name)
  tab.type("Shrimp alive", "80000")
  tab.type("Losses per week (%)", "1.5")
  tab.type("Feed per day ($)", "92.50")
}

test "a pond is added once, whatever the network does" with scenarios, test_tabs {
  play(() => {
    ann = joined("ann")
    tab = ann.open_tab("/")
    fill_pond(tab, "North")
    tab.set_network(each(:ok, :lost_request(1), :lost_reply(1)))
    tab.click("Add")
    scenarios.wait(45s)
    [report] = ann.send(Server.ponds.list()).reports else panic("there should be one")
    Estimates { stock, daily_feed } = report.pond.details.estimates
    expect stock.alive == 80_000 and stock.counted_on == march(1) and stock.weekly_loss == 1.5
    expect daily_feed == 92.5
    expect tab.has_text(css("main"), "A forecast needs two samples")
  })
}

test "each mistake in a new pond is explained" with scenarios, test_tabs {
  play(() => {
    ann = joined("ann")
    _ = ann.send(Server.ponds.add(details_for("North")))
    tab = ann.open_tab("/ponds")
    fill_pond(tab, "South")
    (field, typed, message) = each(
      ("Pond name", "NORTH", "You already have a pond with that name."),
      ("Losses per week (%)", "120", "Enter a percentage from 0 to 100."),
      ("Estimated on", "2027-03-02", "That day hasn't come yet."),
      ("Estimated on", "2025-03-01", "That's over a year ago. Check the date."),
    )
    tab.type(field, typed)
    tab.click("Add")
    expect tab.is_visible(message) and tab.value(field) == typed
  })
}

test "a new count is dated today, and a new feed cost keeps the count's date"
    with scenarios, test_tabs {
  play(() => {
    ann = joined("ann")
    id = add_sampled_pond(ann)
    scenarios.wait(72h)
    tab = ann.open_tab("/ponds/{id}")
    tab.click("Edit")
    tab.type("Feed per day ($)", "110")
    tab.click("Save")
    expect tab.texts(css(".estimates dd")) == ["100,000 on Mar 1", "2.0% a week", "$110.00 a day"]
    tab.click("Edit")
    tab.type("Shrimp alive", "90000")
    tab.click("Save")
    expect tab.texts(css(".estimates dd")) == ["90,000 on Mar 4", "2.0% a week", "$110.00 a day"]
  })
}

test "a count keeps the date that the farmer gave it, when its number is corrected"
    with scenarios, test_tabs {
  play(() => {
    tab = joined("ann").open_tab("/ponds")
    fill_pond(tab, "North")
    tab.type("Estimated on", "2026-12-07")
    tab.type("Shrimp alive", "800000")
    tab.press("enter")
    expect tab.texts(css(".estimates dd"))[0] == "800,000 on Dec 7"
  })
}

// Opens North on March 29, when its shrimp weigh 23 g and its count is four weeks old.
fn four_weeks_on() -> BrowserTab {
  Cast { farmer: ann, pond_id, .. } = cast()
  scenarios.wait(672h)
  add_sample(ann, pond_id, sample(29, 23))
  ann.open_tab("/ponds/{pond_id}")
}

// The count, and this week's weight and value.
fn count_and_worth(tab: BrowserTab) -> Text {
  this_week = tab.texts(css(".week-table tbody td"))
  "{tab.texts(css(".estimates dd"))[0]} | {this_week[4]} | {this_week[7]}"
}

test "a count that's put back, or typed another way, keeps its day" with scenarios, test_tabs {
  play(() => {
    tab = four_weeks_on()
    tab.click("Edit")
    tab.type("Shrimp alive", "90000")
    tab.press("tab")
    tab.type("Shrimp alive", "100000")
    tab.click("Save")
    expect count_and_worth(tab) == "100,000 on Mar 1 | 2,121 kg | $13,787"

    tab.click("Edit")
    tab.type("Shrimp alive", "100,000")
    tab.press("enter")
    expect count_and_worth(tab) == "100,000 on Mar 1 | 2,121 kg | $13,787"
    expect not tab.is_visible("Save")
  })
}

test "a date or a number that's entered alone makes it today's count" with scenarios, test_tabs {
  play(() => {
    tab = four_weeks_on()
    (field, typed, shown) = each(
      ("Estimated on", "2027-03-29", "100,000 on Mar 29 | 2,300 kg | $14,950"),
      ("Shrimp alive", "90000", "90,000 on Mar 29 | 2,070 kg | $13,455"),
    )
    tab.click("Edit")
    tab.type(field, typed)
    tab.click("Save")
    expect count_and_worth(tab) == shown
  })
}

type Entry = alive | date | losses | feed

// Types a new value in a field, and returns what the pond should then be saved with.
fn enter(tab: BrowserTab, entry: Entry, step: Size, so_far: Estimates) -> Estimates {
  var typed = copy so_far
  match entry {
    :alive => {
      typed.stock.alive = 70_000 + step
      tab.type("Shrimp alive", "{typed.stock.alive}")
    }
    :date => {
      typed.stock.counted_on = march(-step)
      tab.type("Estimated on", "{typed.stock.counted_on}")
    }
    :losses => {
      typed.stock.weekly_loss = Percent.units(30 + step)
      tab.type("Losses per week (%)", "{typed.stock.weekly_loss}")
    }
    :feed => {
      typed.daily_feed = Money.units(5_000 + step)
      tab.type("Feed per day ($)", "{typed.daily_feed}")
    }
  }

  typed
}

test "each form for a pond saves what was typed, in whatever order" with scenarios, test_tabs {
  set_time_limit(2m)
  play(() => {
    ann = joined("ann")
    id = add_sampled_pond(ann)
    scenarios.wait(72h)
    (address, opening, submit) = each(
      ("/ponds/{id}", ["More for this pond", "Start a new crop"][..], "Start"),
      ("/ponds/{id}", ["Edit"][..], "Save"),
      ("/ponds", ["Add a pond"][..], "Add"),
    )
    tab = ann.open_tab(address)
    for button in opening { tab.click(button) }
    tab.type("Pond name", "South")
    blanks: List<Entry> = if submit == "Save" { [] } else { [:alive, :losses, :feed] }
    entries = blanks + [each(Entry.all), each(Entry.all)]
    var typed = details_for("North").estimates
    for step, entry in entries { typed = enter(tab, entry, step, typed) }
    tab.click(submit)

    // A new count is taken to be today's, unless the farmer says when it's from.
    if entries.has(:alive) and not entries.has(:date) { typed.stock.counted_on = march(4) }
    expect ann.send(Server.ponds.list()).reports.last()?.pond.details
      == Details { name: "South", estimates: typed }
  })
}

table Typing      | field: Str         | text: Str    | alive: Int? | day: Int? {
  same_count      | "Shrimp alive"     | "100000"     | 100_000     | none
  same_with_comma | "Shrimp alive"     | "100,000"    | 100_000     | none
  same_with_space | "Shrimp alive"     | " 100000 "   | 100_000     | none
  other_count     | "Shrimp alive"     | "90000"      | 90_000      | none
  no_count        | "Shrimp alive"     | ""           | none        | none
  same_day        | "Estimated on"     | "2027-03-01" | none        | 1
  other_day       | "Estimated on"     | "2027-03-02" | none        | 2
  today           | "Estimated on"     | "2027-03-04" | none        | 4
  feed            | "Feed per day ($)" | "110"        | none        | none
}

// What's typed in the Edit form on March 4. The count isn't left blank, which stops the form.
type Typings = List<Typing>
  where it.size <= 5 and it.last_where(typing => typing.field == "Shrimp alive") != :no_count

fn check_count_day(typings: [Typing], presses_enter: Bool) {
  play(() => {
    ann = joined("ann")
    id = add_sampled_pond(ann)
    scenarios.wait(72h)
    tab = ann.open_tab("/ponds/{id}")
    tab.click("Edit")
    for position, typing in typings {
      if position > 0 { tab.focus("Pond name") }
      tab.type(typing.field, typing.text)
    }

    if presses_enter and not typings.is_empty() { tab.press("enter") } else { tab.click("Save") }
    alive = typings.filter_map(it => it.alive).last() else 100_000
    day = typings.filter_map(it => it.day).last() else (if alive == 100_000 { 1 } else { 4 })
    saved = own_pond(ann, id).details.estimates.stock
    expect not tab.is_visible("Save") and saved.alive == alive and saved.counted_on == march(day)
  })
}

test "a count's day goes by the number and any date that were last entered" (
  typings: Typings,
  presses_enter: Bool,
) with scenarios, test_tabs {
  set_time_limit(5m)
  check_count_day(typings, presses_enter)
}

test "the same goes for whatever is typed between two counts" with scenarios, test_tabs {
  set_time_limit(5m)
  (first, last) =
    each((Typing.other_count, Typing.same_with_comma), (:same_with_comma, :other_count))
  check_count_day([first, each(Typing.all), last], presses_enter: true)
}

test "a farmer removes a pond once they've said that they're sure" with scenarios, test_tabs {
  play(() => {
    ann = joined("ann")
    _ = add_sampled_pond(ann)
    tab = ann.open_tab("/ponds")
    tab.click("North")
    tab.click("More for this pond")
    tab.click("Remove this pond")
    tab.click("Remove")
    expect tab.address() == "/ponds" and tab.count(css(".pond-card")) == 0
    expect tab.has_text(css("main"), "Add your first pond.")
  })
}
