// Runs the server on files that were saved before farms could answer a weight. In them, Ann
// requested the week of March 1 for six ponds, at 1,700 kg each:
//
// - North and South were confirmed at $6.40 and weighed at 1,650 kg, and she restocked South.
// - The other four expired. At 01:00 on March 8 she removed Removed, restocked Restocked and
//   requested Again again. She left Idle alone.
import calls { Seen }
import extra/data_table { Query }
import server/scenarios { TestClient, checkpoint, kill, start, wait }
import ../share/statement { Statement }
import ./harvests { Harvest }
import ./intake
import ./main { play_with }
import ./deals
import ./testing/accounts { signed_in }
import ./testing/farms { confirming }

with scenarios

const first_file: [u8] = embed "../test/saved_before_answers/state.0"
const second_file: [u8] = embed "../test/saved_before_answers/state.1"

fn play_on_saved_files(scene: fn()) {
  play_with([("data/state.0", first_file), ("data/state.1", second_file)], scene)
}

// The first request for the pond with this name.
fn harvest_of(farm: TestClient, pond_name: Str) -> Harvest {
  query = Query { search: pond_name }
  listed = farm.send(Server.harvests.list(:open, query)).rows
    + farm.send(Server.harvests.list(:closed, query)).rows
  copy listed.min_by(it => it.standing.id[..]) else panic("it isn't listed")
}

fn seen(farm: TestClient, pond_name: Str) -> Seen<harvests.Standing> {
  Seen.of(harvest_of(farm, pond_name).standing)
}

test "a delivery that was already saved awaits the farm, and sends no mail" {
  play_on_saved_files(() => {
    since = checkpoint()
    wait(168h)
    (buyer, ann) = (signed_in("admin"), signed_in("ann"))
    expect since.outgoing_calls("MAIL ann@example.com").is_empty()
    open = buyer.send(Server.harvests.list(:open, Query { search: "awaiting" })).rows
    expect open.map(it => "{it.terms.pond_name} {it.kilos}") == ["North 1650", "South 1650"]

    expect ann.send(Server.deals.deny_delivery(seen(ann, "South"), "No truck")) fails e
      and e.message.starts_with("This pond has since been restocked")
    ann.send(Server.deals.accept(seen(ann, "South")))
    buyer.send(Server.deals.weigh(seen(ann, "North"), Statement { graded: [1_600] }))
    ann.send(Server.deals.accept(seen(ann, "North")))
    closed = buyer.send(Server.harvests.list(:closed, Query { search: "accepted" })).rows
    expect closed.map(it => it.total) == [10_240, 10_560]
  })
}

// A scene starts on March 1, so the clock has gone back a week since those files were saved.
test "a request whose farm had already moved on stays expired" {
  play_on_saved_files(() => {
    (buyer, ann) = (signed_in("admin"), signed_in("ann"))
    for _ in 0..2 {
      statuses =
        ["Idle", "Removed", "Restocked", "Again"].map(name => harvest_of(ann, name).standing.status)
      expect statuses == [:waiting, :expired, :expired, :expired]
      expect buyer.send(Server.intake.by_week())[0].waiting == 1_700
      expect buyer.send(Server.harvests.waiting_count()) == 2
      kill()
      start([])
    }

    for name in ["Removed", "Restocked", "Again"] {
      expect buyer.send(confirming(seen(ann, name), 6.4)) fails e
        and e.message == "This request has expired."
    }
  })
}
