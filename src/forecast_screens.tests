// Reads the forecast back from the page. Its sums are worked out in forecast.tests.
import test_tabs { BrowserTab, css }
import server/scenarios { becomes_true, wait }
import ../share/crop { Sample }
import ../share/units
import ./main { play }
import ./ponds
import ./testing/accounts { joined, signed_in }
import ./testing/farms { add_sample, add_sampled_pond, cast, post_prices }
import ./testing/screens { table_rows }
import ./testing/values { details_for, sample }

with scenarios, test_tabs

fn open_pond(details: ponds.Details = details_for("North")) -> BrowserTab {
  post_prices(signed_in("admin"))
  ann = joined("ann")
  ann.open_tab("/ponds/{add_sampled_pond(ann, details)}")
}

test "the chart has each week's value, and shows where the grade changes" {
  play(() => {
    tab = open_pond()
    expect tab.texts(css(".week .when"))
      == ["This week", "Mar 8", "Mar 15", "Mar 22", "Mar 29", "Apr 5"]
    expect tab.texts(css(".tag .wide-only"))
      == ["$8,500", "$8,365", "$11,080", "$11,050", "$10,987", "$10,891"]
    expect tab.texts(css(".best .when")) == ["Mar 15"]

    // The line spans $2,715, from $11,080 down to $8,365.
    expect tab.attribute(css(".chart polyline"), "points")
      == "50,95 150,100 250,0 350,1 450,3 550,6"
    expect tab.attribute(css(".week:nth-child(1) .point"), "style")?.contains("top: 95%") == true
    expect tab.texts(css(".band b")) == ["Medium", "Large"]
    expect tab.texts(css(".band small")) == ["$5.00/kg", "$6.50/kg"]
    expect tab.attribute(css(".band.step-up"), "style")?.contains("flex-grow: 4") == true
  })
}

test "the table has the sums behind each week" {
  play(() => {
    expect table_rows(open_pond(), ".week-table")[..3] == [
      "This week | Medium | 17.0 g | 100,000 | 1,700 kg | $5.00 | $0 | $8,500 | –",
      "Mar 8 | Medium | 18.5 g | 98,000 | 1,813 kg | $5.00 | $700 | $8,365 | −$135",
      "Mar 15 Close to the edge $8,200 at $5.00 | Large | 20.0 g | 96,040 | 1,920 kg | $6.50 | $1,400 | $11,080 | +$2,580",
    ]
  })
}

test "a week that's close to the edge is marked on the chart and in its form" {
  play(() => {
    tab = open_pond()
    expect tab.count(css(".edge")) == 1
    expect tab.texts(css(".week:nth-child(3) .edge span:not(.narrow-only)"))
      == ["$8,200", "at $5.00"]
    tab.click("Request this harvest")
    expect tab.texts(css("dialog .alert")) == [
      "This week is close to the edge. If the shrimp are 5% smaller, the same weight is worth $8,200 at $5.00 a kg, after feed. Only you see this.",
    ]
    for step in ["Cancel", "Mar 22: $11,050", "Request this harvest"] { tab.click(step) }
    expect tab.count(css("dialog .alert")) == 0
  })
}

test "the key figures give the growth, the next grade and the losses that waiting can stand" {
  play(() => {
    expect open_pond().texts(css(".key-figures dd")) == [
      "1.5 g a week", "From Feb 22 to Mar 1",
      "Around Mar 15", "Large pays $6.50 a kg",
      "12.8% a week", "Lose that many, and today beats Mar 15",
    ]
  })
}

// Opens a pond that's like North, but for its samples.
fn open_pond_with(taken: [Sample]) -> BrowserTab {
  ann = cast().farmer
  id = ann.send(Server.ponds.add(details_for("South")))
  for it in taken { add_sample(ann, id, it) }
  ann.open_tab("/ponds/{id}")
}

test "fast growth between close samples has both cautions" {
  play(() => {
    tab = open_pond_with([sample(-1, 15), sample(1, 17)])
    expect tab.texts(css(".key-figures dd"))[..3]
      == ["7.0 g a week", "From Feb 27 to Mar 1", "Around Mar 4"]
    expect tab.texts(css(".alert")) == [
      "The samples are only a few days apart, so the growth is a rough guess.",
      "That's unusually fast growth. Check the samples for a slip.",
    ]
  })
}

test "shrimp that haven't grown have one caution, no next grade and no break-even figure" {
  play(() => {
    tab = open_pond_with([sample(-6, 17), sample(1, 16.5)])
    expect tab.texts(css(".alert")) == ["The samples show no growth, so the forecast assumes none."]
    expect tab.texts(css(".key-figures dd"))
      == ["0.0 g a week", "From Feb 22 to Mar 1", "Not in sight", "They stay in Medium"]
    expect tab.is_visible("Harvest this week") and tab.texts(css(".tag .wide-only"))[0] == "$8,250"
  })
}

test "the chart fits a phone, with shorter amounts" {
  play(() => {
    tab = open_pond()
    tab.resize(390, 800)
    expect tab.texts(css(".tag .narrow-only"))[..3] == ["$8,500", "$8,365", "$11.1k"]
    expect not tab.overflows_horizontally(each(css("html"), css(".week-table")))
  })
}

test "a phone's shorter amount is the nearest one" {
  play(() => {
    var details = details_for("North")
    details.estimates.stock.alive = 129_942
    tab = open_pond(details)
    expect tab.texts(css(".tag .wide-only"))[0] == "$11,045"
    tab.resize(390, 800)
    expect tab.texts(css(".tag .narrow-only"))[0] == "$11.0k"
  })
}

test "the advice says which week is best, and why" {
  play(() => {
    (daily_feed, headline, reason) = each(
      (
        100,
        "Wait until Mar 15 for $2,580 more",
        "The pond is worth $8,500 today and $11,080 then, after $1,400 of feed, as the shrimp move up from Medium to Large.",
      ),
      (
        300,
        "Harvest this week",
        "The pond is worth $8,500 today. No later week pays for its feed and losses.",
      ),
    )
    tab = open_pond(details_for("North", 2, units.Money.units(daily_feed * 100)))
    expect tab.is_visible(headline) and tab.is_visible(reason)
    tab.click("Ponds")
    expect tab.texts(css(".pond-card p"))
      == ["$8,500", "Today: 1,700 kg at 17.0 g, grade Medium", headline]
  })
}

test "advice for a marked week names the best unmarked one, until a week is confirmed" {
  play(() => {
    scene = cast()
    tab = scene.farmer.open_tab("/ponds")
    safer = "That's close to the edge. The best week that isn't is Mar 22, at $11,050."
    expect tab.is_visible(safer)
    tab.click("North")
    expect tab.is_visible("Wait until Mar 15 for $2,580 more") and tab.is_visible(safer)
    _ = scene.agree_graded_prices(2)
    tab.reload()
    expect not tab.screen().contains("That's close to the edge")
  })
}

test "the best unmarked week may be this one" {
  play(() => {
    tab = open_pond(details_for("North", daily_feed: 250))
    expect tab.is_visible("Wait until Mar 15 for $480 more")
    expect tab.is_visible(
      "That's close to the edge. The best week that isn't is this week, at $8,500."
    )
  })
}

test "the advice says if every week is marked, and adds nothing if none is" {
  play(() => {
    ann = cast().farmer
    id = ann.send(Server.ponds.add(details_for("Stalled")))
    (tenths, marked) = each((210, 6), (211, 0))
    for day in [-6, 1] { add_sample(ann, id, sample(day, units.Grams.units(tenths))) }

    tab = ann.open_tab("/ponds/{id}")
    expect tab.count(css(".edge")) == marked and tab.count(css(".edge-mark")) == marked
    if marked > 0 {
      expect tab.is_visible("That's close to the edge, and there's no week that isn't.")
    } else {
      expect not tab.screen().contains("the edge")
    }
  })
}

test "the advice tells next week, and a peak that's out of sight, from other waits" {
  play(() => {
    post_prices(signed_in("admin"))
    ann = joined("ann")
    _ = add_sampled_pond(ann, details_for("Cheap", 0, 0))
    large = ann.send(Server.ponds.add(details_for("Large", 0, 150)))
    for weighed in [sample(-6, 18.5), sample(1, 19.5)] { add_sample(ann, large, weighed) }

    // Cheap goes from 1,700 kg at $5 to 2,450 kg at $6.50. Large goes from 1,950 kg at $5 to
    // 2,050 kg at $6.50, and then gains $650 a week but eats $1,050.
    tab = ann.open_tab("/ponds")
    expect tab.texts(css(".verdict"))
      == ["Keep growing, for $7,425 more by Apr 5", "Wait until next week for $2,525 more"]
    expect tab.attribute(css(".pond-card:nth-child(1) .sparkline line"), "x1") == "550"
    expect tab.attribute(css(".pond-card:nth-child(2) .sparkline line"), "x1") == "150"
  })
}

test "there's no chart without two samples, prices and a recent sample" {
  play(() => {
    ann = joined("ann")
    id = ann.send(Server.ponds.add(details_for("North")))
    add_sample(ann, id, sample(-27, 15))
    tab = ann.open_tab("/ponds/{id}")
    expect tab.is_visible("A forecast needs two samples") and tab.count(css(".chart")) == 0
    add_sample(ann, id, sample(-27 - 7, 14))
    expect becomes_true(15s, () => tab.is_visible("Waiting for the price list"))
    post_prices(signed_in("admin"))
    expect becomes_true(15s, () => tab.count(css(".chart")) == 1)
    expect tab.texts(css(".alert"))
      == ["The last sample is over ten days old. A new one would make this surer."]
    tab.close()
    wait(24h)
    expect ann.open_tab("/ponds/{id}").is_visible("A forecast needs a new sample")
  })
}
