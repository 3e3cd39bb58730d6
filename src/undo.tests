// Undoing a new crop, which is in ponds.stet.
import calls { Edit, ExportCall, Seen }
import tasks
import server/scenarios { checkpoint, kill, start, wait }
import ../share/statement { all_medium }
import ./deals
import ./main { play }
import ./ponds { Details, PondReport }
import ./samples
import ./harvests
import ./testing/accounts { joined }
import ./testing/farms {
  Cast, add_sample, add_sampled_pond, asking, cast, confirming, report, restocking, undoing,
}
import ./testing/values { details_for, new_crop, sample }

with scenarios

const has_changed = "This pond has changed, so nothing was undone. Check it, and try again."

test "after an undo, the farm is sent just what it was before, and nobody is mailed" {
  play(() => {
    scene = cast()
    Cast { ann, pond_id, .. } = scene
    south = Cast { ..scene, pond_id: add_sampled_pond(ann, details_for("South")) }
    ann.send(Server.ponds.restock(Seen.of(report(south).pond), details_for("South", 5)))
    wait(1m)
    (before, since) = (ann.send(Server.ponds.list()), checkpoint())
    ann.send(restocking(scene))
    add_sample(ann, pond_id, sample(1, 1))
    _ = ann.send(Server.ponds.update(pond_id, Edit.of(new_crop(), new_crop(150_000))))
    ann.send(undoing(scene))
    wait(1m)
    expect ann.send(Server.ponds.list()) == before and since.outgoing_calls("MAIL").is_empty()
  })
}

test "only the latest new crop is undone, and only once" {
  play(() => {
    scene = cast()
    scene.ann.send(restocking(scene))
    first_undo = undoing(scene)
    scene.ann.send(restocking(scene, 300_000))
    second_undo = undoing(scene)
    scene.ann.send(second_undo)
    expect scene.ann.send(each(first_undo, second_undo)) fails e
      and e.message == "This pond has no new crop to undo."
    shown = report(scene)
    expect shown.pond.details == new_crop() and shown.pond.samples.is_empty() and shown.undo is none
  })
}

test "the 14 days go by the packing house's calendar" {
  play(() => {
    scene = cast()
    kill()
    start(["TZ=HST10"])
    wait(20h)  // It's 19:00 on March 1 there, and March 2 in UTC.
    scene.ann.send(restocking(scene))
    undo = undoing(scene)
    wait(340h + 55m)  // until 23:55 on March 15
    expect report(scene).undo is not none
    if each(true, false) {
      scene.ann.send(undo)
    } else {
      wait(10m)
      expect report(scene).undo is none
      expect scene.ann.send(undo) fails e and e.message.starts_with("It's too late.")
    }
  })
}

type Change = new_sample | new_name | new_count | same_crop_again | undone_and_started_again

test "an undo is refused if the pond has changed since it was shown" {
  play(() => {
    scene = cast()
    Cast { ann, pond_id, .. } = scene
    ann.send(restocking(scene))
    stale = undoing(scene)
    match each(Change.all) {
      :new_sample => add_sample(ann, pond_id, sample(1, 1))
      :new_name => {
        renamed = Details { ..new_crop(), name: "North A" }
        _ = ann.send(Server.ponds.update(pond_id, Edit.of(new_crop(), renamed)))
      }
      :new_count => _ = ann.send(Server.ponds.update(pond_id, Edit.of(new_crop(), new_crop(9))))
      :same_crop_again => ann.send(restocking(scene))
      :undone_and_started_again => {
        ann.send(undoing(scene))
        ann.send(restocking(scene))
      }
    }

    before = report(scene)
    expect ann.send(stale) fails e and e.message == has_changed
    expect report(scene) == before
    ann.send(undoing(scene))
  })
}

test "nobody else can undo a farm's new crop" {
  play(() => {
    scene = cast()
    scene.ann.send(restocking(scene))
    expect joined("bo").send(undoing(scene)) fails e and e.kind is :not_found
    expect scene.buyer.send(undoing(scene)) fails e and e.kind is :forbidden
  })
}

// ## A new crop that has been requested

// Starts a new crop in North, with enough samples for a forecast.
fn start_sampled_crop(scene: Cast) {
  scene.ann.send(restocking(scene))
  for it in [sample(-6, 14), sample(1, 16)] { add_sample(scene.ann, scene.pond_id, it) }
}

test "a new crop that the buyer is expecting stays until that's withdrawn or called off" {
  play(() => {
    (scene, is_confirmed) = (cast(), each(false, true))
    before = report(scene)
    start_sampled_crop(scene)
    _ = if is_confirmed { scene.agree(1) } else { scene.ask(1) }
    expect scene.ann.send(undoing(scene)) fails e
      and e.message == "The buyer is expecting this crop. Withdraw it or call it off first."
    seen = scene.seen()
    scene.ann.send(
      if is_confirmed { Server.deals.call_off(seen, "Oops") } else { Server.deals.withdraw(seen) }
    )
    scene.ann.send(undoing(scene))
    expect report(scene) == before
  })
}

test "an undone crop's requests stand, and aren't the earlier crop's or the next one's" {
  play(() => {
    scene = cast()
    Cast { buyer, ann, .. } = scene
    before = report(scene)
    start_sampled_crop(scene)
    id = scene.agree(0)
    buyer.send(Server.deals.weigh(scene.seen(), all_medium(1_650)))
    ann.send(Server.deals.deny_delivery(scene.seen(), "No truck"))
    ann.send(Server.deals.call_off(scene.seen(), "Oops"))
    called_off = buyer.send(Server.harvests.one(id))
    ann.send(undoing(scene))
    expect report(scene) == before

    start_sampled_crop(scene)
    expect report(scene).harvest is none and report(scene).outlook is :ready(_)
    expect buyer.send(Server.harvests.one(id)) == called_off
    expect ann.send(Server.harvests.one(id)).actions.is_empty()
    _ = scene.agree(0)
  })
}

test "either crop's expired request stays expired after an undo, even if the clock goes back" {
  play(() => {
    (scene, is_for_new_crop) = (cast(), each(false, true))
    if is_for_new_crop { start_sampled_crop(scene) }
    id = scene.ask(0)
    waiting = scene.seen()
    wait(160h)  // It's 01:00 on March 8, which is still Sunday in Ecuador.
    if not is_for_new_crop { scene.ann.send(restocking(scene)) }
    scene.ann.send(undoing(scene))
    kill()
    start(["TZ=ECT5"])
    expect scene.buyer.send(Server.harvests.one(id)).standing.status is :expired
    expect scene.buyer.send(confirming(waiting, 6.4)) fails e
      and e.message == "This request has expired."
    expect report(scene).harvest?.standing.id == (if is_for_new_crop { none } else { some(id) })
  })
}

// Sends both calls at once, and returns which of them succeeded.
fn race<T: Owned>(scene: Cast, undo: ExportCall<()>, rival: ExportCall<T>) -> List<Bool> {
  tasks.map_index(2, i => {
    (if i == 0 { scene.ann.post_call(undo) } else { scene.ann.post_call(rival) }).status() == 200
  })
}

test "of an undo and a request or another new crop at once, just one succeeds" {
  play(() => {
    scene = cast()
    before = report(scene)
    start_sampled_crop(scene)
    (undo, asked, next) = (undoing(scene), asking(scene.ann, scene.pond_id, 1), restocking(scene))
    is_request = each(false, true)
    simulate(only: [], () => {
      won = if is_request { race(scene, undo, asked) } else { race(scene, undo, next) }
      expect won[0] != won[1] and won[0] == (report(scene) == before)
    })
  })
}

test "of an undo and a sample for the new crop at once, just one succeeds" {
  play(() => {
    scene = cast()
    before = report(scene)
    scene.ann.send(restocking(scene))
    undo = undoing(scene)
    adding = Server.samples.add(scene.pond_id, Seen.of(report(scene).pond.crop), sample(0, 16))
    simulate(only: [], () => {
      won = race(scene, undo, adding)
      after = report(scene)
      expect won[0] != won[1] and won[0] == (after == before)
      expect won[1] == (after.pond.samples == [sample(0, 16)] and after.pond.details == new_crop())
    })
  })
}

test "the same shrimp can't be sold as a new crop, and again once that's undone" {
  play(() => {
    scene = cast()
    Cast { buyer, ann, .. } = scene
    start_sampled_crop(scene)
    _ = scene.agree(0)
    buyer.send(Server.deals.weigh(scene.seen(), all_medium(1_650)))
    ann.send(Server.deals.accept(scene.seen()))
    sold = report(scene)
    expect ann.send(undoing(scene)) fails e
      and e.message == "The new crop has been weighed, so it can't be undone."
    expect report(scene) == sold and sold.outlook is :harvested
  })
}
