// Runs the server on files that were saved when a harvest had one price. In them, Ann requested the
// week of March 1 for three ponds, at 1,700 kg each. North is waiting, South is confirmed at $6.40,
// and East is accepted at 1,650 kg and $6.40.
import test_tabs { css }
import server/scenarios
import ../share/grades { Ladder, three_grades }
import ./main { play_with }
import ./testing/accounts { signed_in }
import ./testing/farms { posting }
import ./testing/screens { table_rows }

with scenarios, test_tabs

const first_file: [u8] = embed "../test/saved_before_grade_prices/state.0"
const second_file: [u8] = embed "../test/saved_before_grade_prices/state.1"

fn play_on_saved_files(scene: fn()) {
  play_with([("data/state.0", first_file), ("data/state.1", second_file)], scene)
}

test "saved weights and totals don't change" {
  play_on_saved_files(() => {
    farm = signed_in("ann").open_tab("/harvests")
    expect table_rows(farm) == [
      "North | Mar 1, 2027 | Medium | 1,700 kg | – | – | Waiting for a price",
      "South | Mar 1, 2027 | Any size | 1,700 kg | $6.40 | $10,880.00 | Confirmed",
    ]
    farm.click("Closed")
    expect table_rows(farm)
      == ["East | Mar 1, 2027 | Any size | 1,650 kg | $6.40 average | $10,560.00 | Accepted"]
    farm.click("East")
    expect table_rows(farm, each(".latest-statement", ".history")) == [
      "Any size | 1,650 kg | $6.40 | $10,560.00",
      "Rejected | 0 kg | – | Unpaid",
      "In all | 1,650 kg | – | $10,560.00",
    ]
  })
}

test "a request that was waiting is confirmed with a price for each grade" {
  play_on_saved_files(() => {
    office = signed_in("admin").open_tab("/harvests")
    for step in ["North", "Confirm prices", "Confirm"] { office.click(step) }
    expect table_rows(office) == [
      "Small | Under 15.0 g | $4.00",
      "Medium | 15.0 g to 19.9 g | $5.00",
      "Large | 20.0 g and over | $6.50",
    ]
  })
}

test "a harvest that was confirmed is weighed in its one grade" {
  play_on_saved_files(() => {
    office = signed_in("admin").open_tab("/harvests")
    office.click("South")
    expect table_rows(office) == ["Any size | 0.0 g and over | $6.40"]
    office.click("Record the delivery")
    office.type("Any size (kg)", "1600")
    office.type("Rejected (kg)", "50")
    office.type("Reason for rejecting", "Soft shell")
    office.click("Record it")
    expect table_rows(office, ".latest-statement").last() == "In all | 1,650 kg | – | $10,240.00"
  })
}

test "its week isn't marked, even where the list would mark it" {
  play_on_saved_files(() => {
    (buyer, ann) = (signed_in("admin"), signed_in("ann"))
    var moved = copy three_grades().grades
    moved[1].from = 17

    // Each scene makes the same keys, and these files have those of the scene that saved them.
    new_list = posting(buyer, Ladder { grades: moved })
    _ = buyer.with_header("idempotency-key", "new-list").send(new_list)
    farm = ann.open_tab("/ponds")
    farm.click("North")
    expect farm.count(css(".week:nth-child(1) .edge")) == 1
    for step in ["Ponds", "South"] { farm.click(step) }
    expect farm.count(css(".week:nth-child(1) .edge")) == 0
    expect farm.screen().contains("That week is valued as Any size, at your confirmed $6.40 a kg.")
  })
}
