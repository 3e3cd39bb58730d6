// The buttons for whatever the server says that this person may do to a request.
import calls
import widgets/dialog
import ../../src/deals
import ../../src/harvests { Harvest }

pub view HarvestActions(harvest: Harvest) {
  live decision = calls.deciding_on(harvest.standing)

  if harvest.actions.has(:withdraw) {
    <button
      on.click={
        if await dialog.confirm(
          "Withdraw this request?",
          detail: "You can then ask for another week.",
          accept: "Withdraw it",
        ) {
          await Server.deals.withdraw(@decision.seen)
        }
      }
    >
      "Withdraw"
    </button>
  }
}
