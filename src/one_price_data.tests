// Runs the server on files that were saved when a harvest had one price. In them, Ann requested the
// week of March 1 for three ponds, at 1,700 kg each. North is waiting, South is confirmed at $6.40,
// and East is accepted at 1,650 kg and $6.40.
import test_tabs
import server/scenarios
import ./account { signed_in }
import ./harvests { table_rows }
import ./main { play_with }

with scenarios, test_tabs

const first_file: [u8] = embed "../test/one_price_data/state.0"
const second_file: [u8] = embed "../test/one_price_data/state.1"

fn play_on_one_price_data(scene: fn()) {
  play_with([("data/state.0", first_file), ("data/state.1", second_file)], scene)
}

test "saved weights and totals don't change" {
  play_on_one_price_data(() => {
    farm = signed_in("ann").open_tab("/harvests")
    expect table_rows(farm, 7) == [
      "North | Mar 1, 2027 | Medium | 1,700 kg | – | – | Waiting for a price",
      "South | Mar 1, 2027 | Any size | 1,700 kg | $6.40 | $10,880.00 | Confirmed",
    ]
    farm.click("Closed")
    expect table_rows(farm, 7)
      == ["East | Mar 1, 2027 | Any size | 1,650 kg | $6.40 average | $10,560.00 | Accepted"]
  })
}
