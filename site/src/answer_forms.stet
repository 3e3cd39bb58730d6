// The forms in which a request is answered.
import calls { Seen }
import ../../src/deals
import ../../src/harvests { Harvest, Standing }
import ./form_parts { Buttons }
import ./format
import ./statement_table { StatementTable }

pub view DeclineForm(seen: Seen<Standing>, on.close) {
  <form
    on.submit={
      await Server.deals.decline(seen, form)
      await on.close()
    }
  >
    <h2>"Decline this request"</h2>
    <ReasonField hint="The farm will read this, so name a week that would suit you if there is one."/>
    <Buttons submit="Decline it" on.cancel={on.close()}/>
  </form>
}

pub view WithdrawForm(seen: Seen<Standing>, on.close) {
  <form
    on.submit={
      await Server.deals.withdraw(seen)
      await on.close()
    }
  >
    <hgroup><h2>"Withdraw this request?"</h2><p>"You can then ask for another week."</p></hgroup>
    <Buttons submit="Withdraw it" on.cancel={on.close()}/>
  </form>
}

pub view CallOffForm(seen: Seen<Standing>, on.close) {
  <form
    on.submit={
      await Server.deals.call_off(seen, form)
      await on.close()
    }
  >
    <hgroup>
      <h2>"Call off this harvest?"</h2>
      <p>"That gives up the confirmed prices, and can't be undone."</p>
    </hgroup>
    <ReasonField hint="The farm and the buyer can both read this."/>
    <Buttons submit="Call it off" on.cancel={on.close()}/>
  </form>
}

pub view AcceptForm(harvest: Harvest, seen: Seen<Standing>, on.close) {
  <form
    on.submit={
      await Server.deals.accept(seen)
      await on.close()
    }
  >
    <hgroup>
      // With the focus here, a long statement opens at its top.
      <h2 tabindex="-1" autofocus>"Accept this statement?"</h2>
      <p>"Every line and the total are then final, and nobody can change them."</p>
    </hgroup>
    <Recorded standing={harvest.standing}/>
    <Buttons submit="Accept it" on.cancel={on.close()}/>
  </form>
}

pub view DisputeForm(harvest: Harvest, seen: Seen<Standing>, on.close) {
  <form
    on.submit={
      await Server.deals.dispute(seen, form)
      await on.close()
    }
  >
    <hgroup>
      <h2>"Dispute this statement"</h2>
      <p>"The buyer can then record it again. Until they do, you can still accept it."</p>
    </hgroup>
    <Recorded standing={harvest.standing}/>
    <ReasonField hint="The buyer will read this, so give your own weights if you have them."/>
    <Buttons submit="Dispute it" on.cancel={on.close()}/>
  </form>
}

pub view DenyDeliveryForm(seen: Seen<Standing>, on.close) {
  <form
    on.submit={
      await Server.deals.deny_delivery(seen, form)
      await on.close()
    }
  >
    <hgroup>
      <h2>"Was nothing delivered?"</h2>
      <p>
        "The harvest goes back to its confirmed prices with no weight, and the pond has its forecast again."
      </p>
    </hgroup>
    <ReasonField hint="The buyer will read this."/>
    <Buttons submit="Remove the weight" on.cancel={on.close()}/>
  </form>
}

view Recorded(standing: Standing) {
  if standing.statement is some(landed) and standing.confirmed is some(confirmed) {
    <StatementTable landed={landed} confirmed={confirmed}/>
    <p class="alert" role="status">
      "{format.kilos(landed.delivered())} comes to {format.money(landed.total(confirmed))}."
    </p>
  }
}

view ReasonField(hint: Str) {
  <div class="field">
    <label>"Reason" <textarea name="reason" rows="2" required autofocus></textarea></label>
    <small class="muted">{hint}</small>
  </div>
}
