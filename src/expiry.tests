// What becomes of an expired request when the clock or the time zone goes back.
import calls { Seen }
import server/scenarios { kill, start, wait }
import ./deals
import ./harvests { Standing }
import ./intake
import ./main { play }
import ./ponds
import ./testing/farms { Cast, asking, cast, confirming, own_pond }
import ./testing/values { details_for, march }

with scenarios

type Move = remove | restock | ask_again

// Ann's request for the week of March 1 goes unanswered, and at 01:00 on March 8 she may move on.
// The server then goes from UTC to Ecuador's time, where it's still Sunday. Returns the request as
// it was when it was waiting.
fn expire_and_go_back(scene: Cast, move: Move?) -> Seen<Standing> {
  _ = scene.ask(0)
  (waiting, pond) = (scene.seen(), Seen.of(own_pond(scene.farmer, scene.pond_id)))
  wait(160h)
  match move {
    some(:remove) => scene.farmer.send(Server.ponds.remove(pond))
    some(:restock) => scene.farmer.send(Server.ponds.restock(pond, details_for("North")))
    some(:ask_again) => _ = scene.ask(0)
    none => {}
  }

  kill()
  start(["TZ=ECT5"])
  waiting
}

test "an expired request stays expired once the farm has moved on" {
  play(() => {
    (scene, move) = (cast(), each(Move.remove, :restock, :ask_again))
    first = expire_and_go_back(scene, move)
    expect scene.buyer.send(confirming(first, 6.4)) fails e
      and e.message == "This request has expired."
    expect scene.buyer.send(Server.harvests.one(first.value.id)).standing.status is :expired
    week = scene.buyer.send(Server.intake.by_week())[0]
    expect week.monday == march(1) and week.waiting == 0 and week.confirmed == 0
    expect scene.buyer.send(Server.harvests.waiting_count())
      == (if move is :ask_again { 1 } else { 0 })
    if move is :ask_again { scene.buyer.send(confirming(scene.seen(), 6.4)) }
  })
}

test "otherwise it waits again, holds its crop, and can be confirmed" {
  play(() => {
    scene = cast()
    Cast { buyer, farmer: ann, pond_id } = scene
    first = expire_and_go_back(scene, none)
    expect scene.latest().standing.status is :waiting
    if each(false, true) { buyer.send(confirming(first, 6.4)) }

    pond = Seen.of(own_pond(ann, pond_id))
    emptying = each(Server.ponds.remove(pond), Server.ponds.restock(pond, details_for("North")))
    expect ann.send(emptying) fails e and e.message.starts_with("The buyer is expecting")
    expect ann.send(asking(ann, pond_id, 1)) fails e
      and e.message.contains("already been requested")
  })
}

test "withdrawing the new request doesn't bring the first one back, and frees the crop" {
  play(() => {
    scene = cast()
    first = expire_and_go_back(scene, :ask_again)
    scene.farmer.send(Server.deals.withdraw(scene.seen()))
    shown = scene.buyer.send(Server.harvests.one(first.value.id))
    expect shown.standing.status is :expired and shown.history.size == 1
    scene.farmer.send(Server.ponds.remove(Seen.of(own_pond(scene.farmer, scene.pond_id))))
  })
}
