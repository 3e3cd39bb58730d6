import test_tabs { BrowserTab, css }
import server/scenarios { anonymous }
import ../share/crop { FeedCost, Loss }
import ./account { joined, signed_in }
import ./forecast { facts_with }
import ./growth { march }
import ./main { play }

// 100,000 shrimp, counted on March 1.
pub fn details_for(name: Str, weekly_loss: Loss = 2, daily_feed: FeedCost = 100) -> Details {
  Details { name, estimates: facts_with(weekly_loss, daily_feed).estimates }
}

test "a farm's list has only its own ponds, and a buyer has none" with scenarios {
  play(() => {
    (ann, bo, admin) = (joined("ann"), joined("bo"), signed_in("admin"))
    for name in ["North", "East"] { _ = ann.send(Server.ponds.add(details_for(name))) }
    _ = bo.send(Server.ponds.add(details_for("North")))
    expect ann.send(Server.ponds.list()).ponds.map(it => it.details.name) == ["North", "East"]
    expect bo.send(Server.ponds.list()).ponds.size == 1
    expect admin.send(Server.ponds.list()) fails e and e.kind is :forbidden
    expect admin.send(Server.ponds.add(details_for("West"))) fails e and e.kind is :forbidden
    expect anonymous().send(Server.ponds.list()) fails e and e.kind is :signed_out
  })
}

test "today is the packing house's, and not UTC's" with scenarios {
  play(() => {
    ann = joined("ann")
    expect ann.send(Server.ponds.list()).today == march(1)
    scenarios.kill()
    scenarios.start(["TZ=HST10"])
    expect ann.send(Server.ponds.list()).today == march(0)
  })
}

// ## Through the page

fn fill_pond(tab: BrowserTab, name: Str) {
  tab.click("Add a pond")
  tab.type("Pond name", name)
  tab.type("Shrimp alive", "80000")
  tab.type("Losses per week (%)", "1.5")
  tab.type("Feed per day ($)", "92.50")
}

test "a pond is added once, whatever the network does" with scenarios, test_tabs {
  play(() => {
    ann = joined("ann")
    tab = ann.open_tab("/")
    fill_pond(tab, "North")
    tab.set_network(each(:ok, :lost_request(1), :lost_reply(1)))
    tab.click("Add")
    scenarios.wait(45s)
    [pond] = ann.send(Server.ponds.list()).ponds else panic("there should be one")
    Estimates { stock, daily_feed } = pond.details.estimates
    expect stock.alive == 80_000 and stock.counted_on == march(1) and stock.weekly_loss == 1.5
    expect daily_feed == 92.5
    expect tab.has_text(css("main"), "A forecast needs two samples")
  })
}

test "each mistake in a new pond is explained" with scenarios, test_tabs {
  play(() => {
    ann = joined("ann")
    _ = ann.send(Server.ponds.add(details_for("North")))
    tab = ann.open_tab("/ponds")
    fill_pond(tab, "South")
    (field, typed, message) = each(
      ("Pond name", "NORTH", "You already have a pond with that name."),
      ("Losses per week (%)", "120", "Enter a percentage from 0 to 100."),
      ("Estimated on", "2027-03-02", "That day hasn't come yet."),
      ("Estimated on", "2025-03-01", "That's over a year ago. Check the date."),
    )
    tab.type(field, typed)
    tab.click("Add")
    expect tab.is_visible(message) and tab.value(field) == typed
  })
}
