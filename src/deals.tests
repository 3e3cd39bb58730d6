import test_tabs { css }
import server/scenarios { wait }
import ../share/grades { three_grades }
import ./harvests
import ./main { play }
import ./ponds
import ./samples
import ./testing/accounts { joined }
import ./testing/farms {
  Cast, add_sampled_pond, asking, cast, confirming, own_pond, post_prices, projection_of,
}
import ./testing/races { race }
import ./testing/values { details_for, march, sample }

with scenarios

test "of several requests for one crop at once, exactly one is saved" {
  play(() => {
    simulate(only: [], () => {
      Cast { farmer: ann, pond_id, .. } = cast()
      replies = race([0, 1, 2].map(week => ann.new_call(asking(ann, pond_id, week))))
      expect replies.count(reply => reply.status() == 200) == 1
      expect replies.count(reply => reply.contains("already been requested")) == 2
    })
  })
}

test "a request is refused if its figures are made up, or out of date" {
  play(() => {
    Cast { buyer, farmer: ann, pond_id } = cast()
    seen = projection_of(ann, pond_id, 1)
    inflated = Seen.of(Projection { ..seen, kilos: 9_000 })
    expect ann.send(Server.deals.ask(pond_id, inflated, "")) fails e
      and e.code == "changed_elsewhere"
    post_prices(buyer, three_grades(medium: 4.5))
    expect ann.send(Server.deals.ask(pond_id, Seen.of(seen), "")) fails e
      and e.message == "The forecast has changed. Check it, and ask again."
  })
}

test "a request needs the farm's own pond, a forecast, and a week that hasn't passed" {
  play(() => {
    Cast { buyer, farmer: ann, pond_id } = cast()
    first_week = asking(ann, pond_id, 0)
    expect joined("bo").send(first_week) fails e and e.kind is :not_found
    expect buyer.send(first_week) fails e and e.kind is :forbidden
    wait(168h)
    expect ann.send(first_week) fails e and e.message.starts_with("That week has passed")
    second_week = asking(ann, pond_id, 0)
    ann.send(Server.samples.remove(pond_id, Seen.of(1), Seen.of(sample(1, 17))))
    expect ann.send(second_week) fails e and e.message.starts_with("This pond has no forecast")
  })
}

test "a week with no shrimp left can't be requested" {
  play(() => {
    ann = cast().farmer
    doomed = add_sampled_pond(ann, details_for("Doomed", 100))
    expect ann.send(asking(ann, doomed, 1)) fails e
      and e.message == "There would be nothing to harvest then."
  })
}

test "a request that nobody answers expires when its week ends, and frees the crop" {
  play(() => {
    scene = cast()
    first = scene.ask(0)
    wait(158h)  // until Sunday night
    expect scene.latest().standing.status is :waiting
    wait(2h)
    expect scene.latest().standing.status is :expired
    _ = scene.ask(0)
    expect scene.latest().terms.projection.week == march(8)
    too_late = Seen.of(scene.buyer.send(Server.harvests.one(first)).standing)
    expect scene.buyer.send(confirming(too_late, 5)) fails e and e.kind is :forbidden
  })
}

test "only its farm can withdraw a request, and the pond can't be removed until then" {
  play(() => {
    scene = cast()
    _ = scene.ask(1)
    removal = Server.ponds.remove(Seen.of(own_pond(scene.farmer, scene.pond_id)))
    withdrawal = Server.deals.withdraw(scene.seen())
    expect scene.farmer.send(removal) fails e and e.message.starts_with("The buyer is expecting")
    expect joined("bo").send(withdrawal) fails e and e.kind is :not_found
    expect scene.buyer.send(withdrawal) fails e and e.kind is :forbidden
    scene.farmer.send(withdrawal)
    scene.farmer.send(removal)
  })
}

test "a farmer requests the best week, withdraws, and requests another" with test_tabs {
  play(() => {
    scene = cast()
    tab = scene.farmer.open_tab("/ponds/{scene.pond_id}")
    expect tab.is_visible("Week of Mar 15: about 1,920 kg of Large at $6.50 a kg")
    tab.click("Request this harvest")
    expect tab.texts(css("dialog dd"))
      == ["Mar 15", "20.0 g, grade Large", "1,920 kg", "$6.50 a kg"]
    tab.click("Send request")
    expect tab.is_visible("Waiting for a price") and not tab.is_visible("Request this harvest")

    tab.click("Withdraw")
    tab.click("Withdraw it")
    tab.click("Mar 8: $8,365")
    tab.click("Request this harvest")
    tab.click("Send request")
    expect tab.is_visible("You asked to harvest about 1,813 kg in the week of Mar 8.")
    expect tab.texts(css(".week[aria-pressed=true] .when")) == ["Mar 8"]
  })
}
