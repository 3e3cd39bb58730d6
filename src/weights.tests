// A farm's answers to a weight, which are in deals.stet.
import extra/data_table { Query }
import server/scenarios { checkpoint, wait }
import ./deals { cast }
import ./main { play }
import ./harvests

with scenarios

test "a buyer can't settle a harvest at 1 kg without the farm" {
  play(() => {
    scene = cast()
    _ = scene.agree(0)
    if each(false, true) {
      scene.buyer.send(Server.deals.weigh(scene.seen(), 1_650))
      wait(168h)
    }

    wait(1m)
    since = checkpoint()
    scene.buyer.send(Server.deals.weigh(scene.seen(), 1))
    wait(1m)
    expect scene.ann.send(Server.harvests.list(:open, Query {})).total == 1
    expect not scene.latest().actions.is_empty()
    expect since.outgoing_calls("MAIL ann@example.com").size == 1
  })
}
