// Undoing a new crop, which is in ponds.stet.
import calls { Edit, ExportCall, Seen }
import server/scenarios { checkpoint, kill, start, wait }
import ../share/crop { Headcount }
import ./account { joined }
import ./deals { Cast, cast }
import ./growth { sample }
import ./main { play }
import ./ponds { Details, PondReport, add_sampled_pond, details_for, own_pond }
import ./samples

with scenarios

pub fn new_crop(alive: Headcount = 200_000) -> Details {
  var details = details_for("North", 3, 40)
  details.estimates.stock.alive = alive
  details
}

pub fn report(scene: Cast) -> PondReport { scene.ann.send(Server.ponds.one(scene.pond_id)) }

pub fn restocking(scene: Cast, alive: Headcount = 200_000) -> ExportCall<()> {
  Server.ponds.restock(Seen.of(report(scene).pond), new_crop(alive))
}

// The undo that the pond's screen offers now.
pub fn undoing(scene: Cast) -> ExportCall<()> {
  shown = report(scene)
  Server.ponds.undo_restock(Seen.of(shown.pond), Seen.of(shown.undo else panic("it isn't offered")))
}

const has_changed = "This pond has changed, so nothing was undone. Check it, and try again."

test "after an undo, the farm is sent just what it was before, and nobody is mailed" {
  play(() => {
    scene = cast()
    Cast { ann, pond_id, .. } = scene
    south = Cast { ..scene, pond_id: add_sampled_pond(ann, details_for("South")) }
    ann.send(Server.ponds.restock(Seen.of(report(south).pond), details_for("South", 5)))
    wait(1m)
    (before, since) = (ann.send(Server.ponds.list()), checkpoint())
    ann.send(restocking(scene))
    ann.send(Server.samples.add(pond_id, sample(1, 1)))
    _ = ann.send(Server.ponds.update(pond_id, Edit.of(new_crop(), new_crop(150_000))))
    ann.send(undoing(scene))
    wait(1m)
    expect ann.send(Server.ponds.list()) == before and since.outgoing_calls("MAIL").is_empty()
  })
}

test "only the latest new crop is undone, and only once" {
  play(() => {
    scene = cast()
    scene.ann.send(restocking(scene))
    first_undo = undoing(scene)
    scene.ann.send(restocking(scene, 300_000))
    second_undo = undoing(scene)
    scene.ann.send(second_undo)
    expect scene.ann.send(each(first_undo, second_undo)) fails e
      and e.message == "This pond has no new crop to undo."
    shown = report(scene)
    expect shown.pond.details == new_crop() and shown.pond.samples.is_empty() and shown.undo is none
  })
}

test "the 14 days go by the packing house's calendar" {
  play(() => {
    scene = cast()
    kill()
    start(["TZ=HST10"])
    wait(20h)  // It's 19:00 on March 1 there, and March 2 in UTC.
    scene.ann.send(restocking(scene))
    undo = undoing(scene)
    wait(340h + 55m)  // until 23:55 on March 15
    expect report(scene).undo is not none
    if each(true, false) {
      scene.ann.send(undo)
    } else {
      wait(10m)
      expect report(scene).undo is none
      expect scene.ann.send(undo) fails e and e.message.starts_with("It's too late.")
    }
  })
}

type Change = new_sample | new_name | new_count | same_crop_again | undone_and_started_again

test "an undo is refused if the pond has changed since it was shown" {
  play(() => {
    scene = cast()
    Cast { ann, pond_id, .. } = scene
    ann.send(restocking(scene))
    stale = undoing(scene)
    match each(Change.all) {
      :new_sample => ann.send(Server.samples.add(pond_id, sample(1, 1)))
      :new_name => {
        renamed = Details { ..new_crop(), name: "North A" }
        _ = ann.send(Server.ponds.update(pond_id, Edit.of(new_crop(), renamed)))
      }
      :new_count => _ = ann.send(Server.ponds.update(pond_id, Edit.of(new_crop(), new_crop(9))))
      :same_crop_again => ann.send(restocking(scene))
      :undone_and_started_again => {
        ann.send(undoing(scene))
        ann.send(restocking(scene))
      }
    }

    before = report(scene)
    expect ann.send(stale) fails e and e.message == has_changed
    expect report(scene) == before
    ann.send(undoing(scene))
  })
}

test "nobody else can undo a farm's new crop" {
  play(() => {
    scene = cast()
    scene.ann.send(restocking(scene))
    expect joined("bo").send(undoing(scene)) fails e and e.kind is :not_found
    expect scene.buyer.send(undoing(scene)) fails e and e.kind is :forbidden
  })
}
