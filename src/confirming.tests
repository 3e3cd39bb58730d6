// A buyer confirms a price for each grade, in deals.stet.
import calls { Seen }
import test_tabs { BrowserTab, css }
import server/scenarios { becomes_true }
import ../share/grades { Ladder, three_grades }
import ./deals
import ./main { play }
import ./samples
import ./testing/accounts { joined_as }
import ./testing/farms { add_sample, cast, post_prices, posting }
import ./testing/races { winners }
import ./testing/screens { table_rows }
import ./testing/values { sample, two_grades }

with scenarios

fn large_from_21() -> Ladder {
  var moved = copy three_grades().grades
  moved[2].from = 21
  Ladder { grades: moved }
}

fn typed_prices(tab: BrowserTab) -> List<Text> {
  ["Small", "Medium", "Large"].map(name => tab.value("{name} ($ per kg)"))
}

test "the form starts at the list's prices, and refuses one that falls or is left out"
    with test_tabs {
  play(() => {
    scene = cast()
    office = scene.buyer.open_tab("/harvests/{scene.ask(2)}")
    office.click("Confirm prices")
    expect typed_prices(office) == ["4.00", "5.00", "6.50"]
    office.type("Medium ($ per kg)", "6.50")
    office.type("Large ($ per kg)", "6.40")
    office.click("Confirm")
    expect office.is_visible("Large is larger than Medium, so it can't pay less.")
    office.type("Medium ($ per kg)", "")
    office.click("Confirm")
    expect office.count(css(".field-error")) == 1 and scene.latest().standing.status is :waiting

    office.type("Medium ($ per kg)", "5.20")
    office.click("Confirm")
    expect scene.latest().standing.confirmed == three_grades(medium: 5.2, large: 6.4)
    office.visit("/harvests")
    expect office.texts(css(".intake li span"))[2] == "1,920 kg for $12,288"
  })
}

test "the form can be left if the list can't be loaded, and appears once it can" with test_tabs {
  play(() => {
    scene = cast()
    office = scene.buyer.open_tab("/harvests/{scene.ask(2)}")
    office.set_network(:offline)
    office.click("Confirm prices")
    expect office.is_visible("Cancel") and office.is_visible("Loading the price list…")
    office.set_network(:ok)
    expect becomes_true(30s, () => office.is_visible("Large ($ per kg)"))
  })
}

test "the server needs just one price for each grade, and they may be equal" {
  play(() => {
    scene = cast()
    _ = scene.ask(2)
    expect scene.buyer.send(
      Server.deals.confirm(scene.seen(), 1, List.filled(each(0, 2, 4), 6.4), "")
    ) fails e and e.message == "Enter one price for each grade."
    scene.buyer.send(Server.deals.confirm(scene.seen(), 1, [4, 4, 4], ""))
    expect scene.latest().standing.confirmed == three_grades(medium: 4, large: 4)
  })
}

test "confirming is refused if another list was posted since the form opened" with test_tabs {
  play(() => {
    (scene, (bea, _)) = (cast(), joined_as("bea", :buyer))
    office = scene.buyer.open_tab("/harvests/{scene.ask(2)}")
    office.click("Confirm prices")
    office.type("Medium ($ per kg)", "5.20")
    post_prices(bea, large_from_21())
    if each(false, true) {
      expect becomes_true(15s, () => office.is_visible("Start from the new list"))
    }

    for _ in 0..2 {
      office.click("Confirm")
      expect office.is_visible("Another price list has been posted. Check it, and confirm again.")
    }

    match each("link", "cancel", "reload") {
      "link" => office.click("Start from the new list")
      way => {
        if way == "cancel" { office.click("Cancel") } else { office.reload() }
        office.click("Confirm prices")
      }
    }

    expect typed_prices(office) == ["4.00", "5.00", "6.50"]
    office.click("Confirm")
    expect office.texts(css(".facts dd"))[4..] == ["Large", "$6.50 a kg"]
    office.visit("/harvests?search=medium")
    expect table_rows(office)
      == ["ann | North | Mar 15, 2027 | Medium | 1,920 kg | $5.00 | $9,600.00 | Confirmed"]
    expect office.texts(css(".intake li span"))[2] == "1,920 kg for $9,600"
  })
}

test "it's refused even if the list was changed back, but not if it was posted unchanged" {
  play(() => {
    scene = cast()
    _ = scene.ask(2)
    post_prices(scene.buyer, three_grades(large: 7))
    for _ in 0..2 { post_prices(scene.buyer) }
    expect scene.buyer.send(Server.deals.confirm(scene.seen(), 1, [4, 5, 6.5], "")) fails e
      and e.message.starts_with("Another price list")
    scene.buyer.send(Server.deals.confirm(scene.seen(), 3, [4, 5, 6.5], ""))
  })
}

test "a confirmation and a new list at once never save the new list's sizes" {
  play(() => {
    scene = cast()
    _ = scene.ask(2)
    confirmation = Server.deals.confirm(scene.seen(), 1, [4, 5, 6.5], "")
    new_list = posting(scene.buyer, large_from_21())
    simulate(only: [], () => {
      won = winners([scene.buyer.new_call(confirmation), scene.buyer.new_call(new_list)])
      expect won[1]
      expect scene.latest().standing.confirmed == (if won[0] { some(three_grades()) } else { none })
    })
  })
}

test "both sides see the confirmed grades, whatever list is posted" with test_tabs {
  play(() => {
    scene = cast()
    id = scene.agree_graded_prices(2)
    post_prices(scene.buyer, two_grades())
    for side in [copy scene.farmer, copy scene.buyer] {
      expect table_rows(side.open_tab("/harvests/{id}")) == [
        "Small | Under 15.0 g | $4.00",
        "Medium | 15.0 g to 19.9 g | $5.20",
        "Large | 20.0 g and over | $6.40",
      ]
    }

    farm = scene.farmer.open_tab("/ponds/{scene.pond_id}")
    expect farm.texts(css(".band b")) == ["Little", "Big", "Large", "Big"]
    expect farm.texts(css(".band small")) == ["$3.00/kg", "$4.50/kg", "$6.40/kg", "$4.50/kg"]
    expect farm.texts(css(".band.step-up b")) == ["Big", "Large"]
    expect farm.texts(css(".tag .wide-only"))[2] == "$10,888"
    expect farm.is_visible("Mar 15: $10,888, close to the edge, $8,584 at $5.20")
  })
}

test "a new sample moves a confirmed week to another confirmed price" with test_tabs {
  play(() => {
    scene = cast()
    _ = scene.agree_graded_prices(2)
    scene.farmer.send(Server.samples.remove(scene.pond_id, Seen.of(1), Seen.of(sample(1, 17))))
    add_sample(scene.farmer, scene.pond_id, sample(1, 16.8))
    farm = scene.farmer.open_tab("/ponds/{scene.pond_id}")
    expect table_rows(farm, ".week-table")[2]
      == "Mar 15 | Medium | 19.4 g | 96,040 | 1,863 kg | $5.20 | $1,400 | $8,288 | −$112"
    expect farm.screen().contains("That week is valued as Medium, at your confirmed $5.20 a kg.")
    expect scene.buyer.open_tab("/harvests").texts(css(".intake li span"))[2]
      == "1,920 kg for $12,288"
  })
}
