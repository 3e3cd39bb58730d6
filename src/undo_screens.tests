// Undoes a new crop through the page.
import test_tabs { BrowserTab, css }
import server/scenarios { becomes_true, kill, start, wait }
import ./deals
import ./main { play }
import ./request { Status }
import ./intake
import ./harvests
import ./testing/farms { cast, list_prices }
import ./testing/screens {
  ask_to_undo, estimates, offers_undo, open_north, start_crop, table_rows, undo_crop,
}

with scenarios, test_tabs

const first_estimates: List<Text> = ["100,000 on Mar 1", "2.0% a week", "$100.00 a day"]
const first_samples: List<Text> = ["Mar 1 | 17.0 g | 1.5 g", "Feb 22 | 15.5 g | –"]

fn add_small_sample(tab: BrowserTab) {
  tab.type("Average weight (g)", "1.0")
  tab.click("Add sample")
}

test "an undo gives a pond its forecast back, and it can be requested" {
  play(() => {
    scene = cast()
    (tab, cards) = (open_north(scene), scene.farmer.open_tab("/ponds"))
    card = cards.texts(css(".pond-card"))
    expect not offers_undo(tab)
    start_crop(tab)
    expect tab.has_text(css("main"), "A forecast needs two samples")
    undo_crop(tab)
    expect estimates(tab) == first_estimates and table_rows(tab, ".samples") == first_samples
    expect tab.texts(css(".best .when")) == ["Mar 15"]
    expect tab.texts(css(".best .tag .wide-only")) == ["$11,080"] and not offers_undo(tab)
    cards.reload()
    expect cards.texts(css(".pond-card")) == card

    terms = scene.buyer.send(Server.harvests.one(scene.ask(2))).terms
    expect terms.projection.kilos == 1_920 and terms.projection.size == 20
  })
}

test "the question counts the samples, and the pond keeps its new name" {
  play(() => {
    scene = cast()
    tab = open_north(scene)
    start_crop(tab)
    add_small_sample(tab)
    tab.click("Edit")
    tab.type("Pond name", "North A")
    tab.click("Save")
    before = scene.report()
    expect ask_to_undo(tab)
      == "2 samples will come back, with the earlier crop's estimates. 1 sample will be lost, with the new crop's."
    tab.click("Cancel")
    expect scene.report() == before

    for _ in 0..2 {
      undo_crop(tab)
      expect tab.texts(css("h1")) == ["North A"] and table_rows(tab, ".samples") == first_samples
      start_crop(tab)
      expect table_rows(tab, ".samples").is_empty()
    }
  })
}

test "after a restart, a new crop is undone late on its 14th day" {
  play(() => {
    scene = cast()
    start_crop(open_north(scene))
    kill()
    start([])
    wait(350h + 55m)  // until 23:55 on March 15
    tab = open_north(scene)
    undo_crop(tab)
    expect estimates(tab) == first_estimates
    expect tab.texts(css(".week-table tbody td"))[2..8]
      == ["20.0 g", "96,040", "1,920 kg", "$6.50", "$0", "$12,480"]
  })
}

test "the day after, it isn't offered, and a screen that was left open is refused" {
  play(() => {
    scene = cast()
    start_crop(open_north(scene))
    wait(350h + 55m)
    tab = open_north(scene)
    _ = ask_to_undo(tab)
    wait(10m)
    tab.click("Undo it")
    expect tab.is_visible("It's too late. A new crop can only be undone for 14 days.")
    fresh = open_north(scene)
    expect not offers_undo(fresh) and estimates(fresh)[0] == "200,000 on Mar 1"
  })
}

test "after an undo, a farm can again say that nothing was delivered" {
  play(() => {
    scene = cast()
    id = scene.take_to(:awaiting, prices: list_prices)
    tab = open_north(scene)
    start_crop(tab)
    expect scene.farmer.send(Server.harvests.one(id)).actions == [:dispute, :accept]

    undo_crop(tab)
    expect tab.is_visible("Ready for a new crop") and tab.count(css(".week")) == 0
    expect tab.is_visible("Awaiting the farm")
    expect tab.has_text(css(".harvest-banner"), "1,650 kg for $8,250.00")
    tab.click("Nothing was delivered")
    tab.type("Reason", "No truck has come.")
    tab.click("Remove the weight")
    expect tab.is_visible("Confirmed") and tab.texts(css(".tag .wide-only"))[0] == "$8,500"
  })
}

test "a farm is told why its new crop can't be undone, and an earlier question is refused" {
  play(() => {
    scene = cast()
    scene.retype_crop()
    earlier = open_north(scene)
    _ = ask_to_undo(earlier)
    status: Status = each(:waiting, :confirmed, :awaiting, :disputed, :accepted)
    _ = scene.take_to(if status is :accepted { :disputed } else { status }, prices: list_prices)
    if status is :accepted { scene.farmer.send(Server.deals.accept(scene.seen())) }
    reason = if status is :waiting | :confirmed {
      "The buyer is expecting this crop. Withdraw it or call it off first."
    } else {
      "The new crop has been weighed, so it can't be undone."
    }

    before = scene.report()
    if each(false, true) { wait(15s) }  // The screen behind the question refreshes.
    earlier.click("Undo it")
    expect earlier.is_visible(reason) and scene.report() == before
    earlier.close()

    tab = open_north(scene)
    _ = ask_to_undo(tab)
    expect tab.is_visible(reason) and not tab.is_visible("Undo it") and scene.report() == before
    if status is :accepted {
      week = scene.buyer.send(Server.intake.by_week())[0]
      expect week.delivered == 1_650 and week.delivered_total == 8_250
    }
  })
}

test "a new crop can be undone again once nothing was delivered and it's called off" {
  play(() => {
    scene = cast()
    scene.retype_crop()
    _ = scene.take_to(:awaiting, prices: list_prices)
    scene.farmer.send(Server.deals.deny_delivery(scene.seen(), "No truck has come."))
    scene.farmer.send(Server.deals.call_off(scene.seen(), "Wrong crop"))
    tab = open_north(scene)
    undo_crop(tab)
    expect not offers_undo(tab) and tab.texts(css(".best .when")) == ["Mar 15"]
    expect tab.texts(css(".best .tag .wide-only")) == ["$11,080"]
  })
}

test "of two new crops, the menu only undoes the second, whatever the network does" {
  play(() => {
    tab = open_north(cast())
    start_crop(tab)
    start_crop(tab, alive: 300_000)
    expect ask_to_undo(tab).starts_with("0 samples will come back")
    tab.set_network(each(:ok, :lost_request(1), :lost_reply(1)))
    tab.click("Undo it")
    wait(45s)
    expect estimates(tab) == ["200,000 on Mar 1", "3.0% a week", "$40.00 a day"]
    expect table_rows(tab, ".samples").is_empty() and not offers_undo(tab)
    expect not tab.screen().contains("no new crop to undo")
  })
}

test "a sample from another tab stops the undo, until the farmer has looked again" {
  play(() => {
    scene = cast()
    south = scene.with_pond("South")
    (tab, south_before) = (open_north(scene), south.report())
    start_crop(tab)
    expect ask_to_undo(tab).contains("0 samples will be lost")
    add_small_sample(open_north(scene))

    // The sample may have reached the screen behind the question.
    if each(false, true) {
      expect becomes_true(15s, () => table_rows(tab, ".samples").size == 1)
    }

    tab.click("Undo it")
    expect tab.is_visible("This pond has changed, so nothing was undone. Check it, and try again.")
    expect table_rows(tab, ".samples") == ["Mar 1 | 1.0 g | –"] and south.report() == south_before

    expect ask_to_undo(tab).contains("1 sample will be lost")
    tab.click("Undo it")
    expect table_rows(tab, ".samples") == first_samples and south.report() == south_before
  })
}
