// The buttons for whatever the server says that this person may do to a request.
import calls
import widgets/dialog
import ../../src/access { Action }
import ../../src/deals
import ../../src/harvests { Harvest }
import ./answer_forms { DeclineForm, PriceForm }

pub view HarvestActions(harvest: Harvest) {
  live decision = calls.deciding_on(harvest.standing)
  var answering: Action? = none

  if harvest.actions.has(:withdraw) {
    <button
      on.click={
        if await dialog.confirm(
          "Withdraw this request?",
          detail: "You can then ask for another week.",
          accept: "Withdraw it",
        ) {
          await Server.deals.withdraw(@decision.seen)
        }
      }
    >
      "Withdraw"
    </button>
  }
  if harvest.actions.has(:decline) {
    <button on.click={@answering = :decline}>"Decline"</button>
  }
  if harvest.actions.has(:confirm) {
    <button class="primary" on.click={@answering = :confirm}>"Confirm a price"</button>
  }

  // The dialog stays if its action is no longer allowed, so that the server can say why not.
  if @answering is some(chosen) {
    <dialog.Dialog
      class="form-dialog"
      aria-label="Answer this request"
      on.close={@answering = none}
    >
      match chosen {
        :confirm => <PriceForm
          harvest={harvest}
          seen={@decision.seen}
          on.close={@answering = none}
        />
        else => <DeclineForm seen={@decision.seen} on.close={@answering = none}/>
      }
    </dialog.Dialog>
  }
}
