// The buttons for whatever the server says that this person may do to a request.
import calls
import ../../src/access { Action }
import ../../src/deals
import ../../src/harvests { Harvest }
import ./answer_forms {
  AcceptForm, CallOffForm, DeclineForm, DenyDeliveryForm, DisputeForm, WithdrawForm,
}
import ./form_parts { FormDialog }
import ./price_form { PriceForm }
import ./weigh_form { WeighForm }

table label(action: Action, is_weighed: Bool) -> Str {
  :withdraw      | _     => "Withdraw"
  :decline       | _     => "Decline"
  :call_off      | _     => "Call off"
  :confirm       | _     => "Confirm prices"
  :weigh         | false => "Record the delivery"
  :weigh         | true  => "Correct the weight"
  :deny_delivery | _     => "Nothing was delivered"
  :dispute       | _     => "Dispute"
  :accept        | _     => "Accept the weight"
}

pub view HarvestActions(harvest: Harvest) {
  live decision = calls.deciding_on(harvest.standing)
  live is_weighed = harvest.standing.statement is not none
  var chosen: Action? = none

  fn close() { @chosen = none }

  for offered in harvest.actions key offered {
    <button
      class.primary={offered is :confirm | :accept or (offered is :weigh and not @is_weighed)}
      on.click={@chosen = offered}
    >
      {label(offered, @is_weighed)}
    </button>
  }

  // The dialog stays if its action is no longer allowed, so that nothing typed just vanishes.
  if @chosen is some(begun) {
    <FormDialog label={label(begun, @is_weighed)} on.close={close()}>
      match begun {
        :withdraw => <WithdrawForm seen={@decision.seen} on.close={close()}/>
        :decline => <DeclineForm seen={@decision.seen} on.close={close()}/>
        :call_off => <CallOffForm seen={@decision.seen} on.close={close()}/>
        :confirm => <PriceForm harvest={harvest} seen={@decision.seen} on.close={close()}/>
        :deny_delivery => <DenyDeliveryForm seen={@decision.seen} on.close={close()}/>
        :dispute => <DisputeForm harvest={harvest} seen={@decision.seen} on.close={close()}/>
        :accept => <AcceptForm harvest={harvest} seen={@decision.seen} on.close={close()}/>
        :weigh => {
          confirmed = harvest.standing.confirmed else panic("only a confirmed harvest is weighed")
          <WeighForm
            harvest={harvest}
            confirmed={confirmed}
            seen={@decision.seen}
            on.close={close()}
          />
        }
      }
    </FormDialog>
  }
}
