// Undoing a new crop, which is in crops.stet.
import calls { Edit, Seen }
import server/scenarios { checkpoint, kill, start, wait }
import ./deals
import ./main { play }
import ./ponds { Details }
import ./samples
import ./harvests
import ./testing/accounts { joined }
import ./testing/farms { Cast, add_sample, asking, cast, confirming }
import ./testing/races { winners }
import ./testing/values { details_for, new_crop, sample }

with scenarios

const has_changed = "This pond has changed, so nothing was undone. Check it, and try again."

test "after an undo, the farm is sent just what it was before, and nobody is mailed" {
  play(() => {
    scene = cast()
    Cast { farmer: ann, pond_id, .. } = scene
    south = scene.with_pond("South")
    ann.send(Server.ponds.restock(Seen.of(south.report().pond), details_for("South", 5)))
    wait(1m)
    (before, since) = (ann.send(Server.ponds.list()), checkpoint())
    ann.send(scene.restocking())
    add_sample(ann, pond_id, sample(1, 1))
    _ = ann.send(Server.ponds.update(pond_id, Edit.of(new_crop(), new_crop(150_000))))
    ann.send(scene.undoing())
    wait(1m)
    expect ann.send(Server.ponds.list()) == before and since.outgoing_calls("MAIL").is_empty()
  })
}

test "only the latest new crop is undone, and only once" {
  play(() => {
    scene = cast()
    scene.farmer.send(scene.restocking())
    first_undo = scene.undoing()
    scene.farmer.send(scene.restocking(300_000))
    second_undo = scene.undoing()
    scene.farmer.send(second_undo)
    expect scene.farmer.send(each(first_undo, second_undo)) fails e
      and e.message == "This pond has no new crop to undo."
    shown = scene.report()
    expect shown.pond.details == new_crop() and shown.pond.samples.is_empty() and shown.undo is none
  })
}

test "the 14 days go by the packing house's calendar" {
  play(() => {
    scene = cast()
    kill()
    start(["TZ=HST10"])
    wait(20h)  // It's 19:00 on March 1 there, and March 2 in UTC.
    scene.farmer.send(scene.restocking())
    undo = scene.undoing()
    wait(340h + 55m)  // until 23:55 on March 15
    expect scene.report().undo is not none
    if each(true, false) {
      scene.farmer.send(undo)
    } else {
      wait(10m)
      expect scene.report().undo is none
      expect scene.farmer.send(undo) fails e and e.message.starts_with("It's too late.")
    }
  })
}

type Change = new_sample | new_name | new_count | same_crop_again | undone_and_started_again

test "an undo is refused if the pond has changed since it was shown" {
  play(() => {
    scene = cast()
    Cast { farmer: ann, pond_id, .. } = scene
    ann.send(scene.restocking())
    stale = scene.undoing()
    match each(Change.all) {
      :new_sample => add_sample(ann, pond_id, sample(1, 1))
      :new_name => {
        renamed = Details { ..new_crop(), name: "North A" }
        _ = ann.send(Server.ponds.update(pond_id, Edit.of(new_crop(), renamed)))
      }
      :new_count => _ = ann.send(Server.ponds.update(pond_id, Edit.of(new_crop(), new_crop(9))))
      :same_crop_again => ann.send(scene.restocking())
      :undone_and_started_again => {
        ann.send(scene.undoing())
        ann.send(scene.restocking())
      }
    }

    before = scene.report()
    expect ann.send(stale) fails e and e.message == has_changed
    expect scene.report() == before
    ann.send(scene.undoing())
  })
}

test "nobody else can undo a farm's new crop" {
  play(() => {
    scene = cast()
    scene.farmer.send(scene.restocking())
    expect joined("bo").send(scene.undoing()) fails e and e.kind is :not_found
    expect scene.buyer.send(scene.undoing()) fails e and e.kind is :forbidden
  })
}

// ## A new crop that has been requested

// Starts a new crop in North, with enough samples for a forecast.
fn start_sampled_crop(scene: Cast) {
  scene.farmer.send(scene.restocking())
  for it in [sample(-6, 14), sample(1, 16)] { add_sample(scene.farmer, scene.pond_id, it) }
}

test "a new crop that the buyer is expecting stays until that's withdrawn or called off" {
  play(() => {
    (scene, is_confirmed) = (cast(), each(false, true))
    before = scene.report()
    start_sampled_crop(scene)
    _ = if is_confirmed { scene.agree_one_price(1) } else { scene.ask(1) }
    expect scene.farmer.send(scene.undoing()) fails e
      and e.message == "The buyer is expecting this crop. Withdraw it or call it off first."
    seen = scene.seen()
    scene.farmer.send(
      if is_confirmed { Server.deals.call_off(seen, "Oops") } else { Server.deals.withdraw(seen) }
    )
    scene.farmer.send(scene.undoing())
    expect scene.report() == before
  })
}

test "an undone crop's requests stand, and aren't the earlier crop's or the next one's" {
  play(() => {
    scene = cast()
    Cast { buyer, farmer: ann, .. } = scene
    before = scene.report()
    start_sampled_crop(scene)
    id = scene.take_to(:awaiting)
    ann.send(Server.deals.deny_delivery(scene.seen(), "No truck"))
    ann.send(Server.deals.call_off(scene.seen(), "Oops"))
    called_off = buyer.send(Server.harvests.one(id))
    ann.send(scene.undoing())
    expect scene.report() == before

    start_sampled_crop(scene)
    expect scene.report().harvest is none and scene.report().outlook is :ready(_)
    expect buyer.send(Server.harvests.one(id)) == called_off
    expect ann.send(Server.harvests.one(id)).actions.is_empty()
    _ = scene.agree_one_price(0)
  })
}

test "either crop's expired request stays expired after an undo, even if the clock goes back" {
  play(() => {
    (scene, is_for_new_crop) = (cast(), each(false, true))
    if is_for_new_crop { start_sampled_crop(scene) }
    id = scene.ask(0)
    waiting = scene.seen()
    wait(160h)  // It's 01:00 on March 8, which is still Sunday in Ecuador.
    if not is_for_new_crop { scene.farmer.send(scene.restocking()) }
    scene.farmer.send(scene.undoing())
    kill()
    start(["TZ=ECT5"])
    expect scene.buyer.send(Server.harvests.one(id)).standing.status is :expired
    expect scene.buyer.send(confirming(waiting, 6.4)) fails e
      and e.message == "This request has expired."
    expect scene.report().harvest?.standing.id == (if is_for_new_crop { none } else { some(id) })
  })
}

test "of an undo and a request or another new crop at once, just one succeeds" {
  play(() => {
    scene = cast()
    before = scene.report()
    start_sampled_crop(scene)
    (undo, asked, next) =
      (scene.undoing(), asking(scene.farmer, scene.pond_id, 1), scene.restocking())
    is_request = each(false, true)
    simulate(only: [], () => {
      rival = if is_request { scene.farmer.new_call(asked) } else { scene.farmer.new_call(next) }
      won = winners([scene.farmer.new_call(undo), rival])
      expect won[0] != won[1] and won[0] == (scene.report() == before)
    })
  })
}

test "of an undo and a sample for the new crop at once, just one succeeds" {
  play(() => {
    scene = cast()
    before = scene.report()
    scene.farmer.send(scene.restocking())
    undo = scene.undoing()
    adding = Server.samples.add(scene.pond_id, Seen.of(scene.report().pond.crop), sample(0, 16))
    simulate(only: [], () => {
      won = winners([scene.farmer.new_call(undo), scene.farmer.new_call(adding)])
      after = scene.report()
      expect won[0] != won[1] and won[0] == (after == before)
      expect won[1] == (after.pond.samples == [sample(0, 16)] and after.pond.details == new_crop())
    })
  })
}

test "the same shrimp can't be sold as a new crop, and again once that's undone" {
  play(() => {
    scene = cast()
    start_sampled_crop(scene)
    _ = scene.take_to(:accepted)
    sold = scene.report()
    expect scene.farmer.send(scene.undoing()) fails e
      and e.message == "The new crop has been weighed, so it can't be undone."
    expect scene.report() == sold and sold.outlook is :harvested
  })
}
