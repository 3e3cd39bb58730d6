// Runs the server on files that were saved before a new crop could be undone. In them, Ann has just
// started one in North, on March 1.
import test_tabs
import server/scenarios
import ./main { play_with }
import ./testing/accounts { signed_in }
import ./testing/screens { estimates, offers_undo, start_crop, undo_crop }

with scenarios, test_tabs

const first_file: [u8] = embed "../test/saved_before_undo/state.0"
const second_file: [u8] = embed "../test/saved_before_undo/state.1"

test "a crop that an earlier release started opens with no undo, and the next one has it" {
  play_with([("data/state.0", first_file), ("data/state.1", second_file)], () => {
    tab = signed_in("ann").open_tab("/ponds")
    tab.click("North")
    saved: List<Text> = ["200,000 on Mar 1", "3.0% a week", "$40.00 a day"]
    expect estimates(tab) == saved and not offers_undo(tab)
    start_crop(tab, alive: 300_000)
    expect estimates(tab)[0] == "300,000 on Mar 1"
    undo_crop(tab)
    expect estimates(tab) == saved and not offers_undo(tab)
  })
}
