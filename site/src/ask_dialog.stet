// Shows a farmer just what the buyer will be told, and sends it.
import calls
import widgets/toasts
import ../../src/deals
import ../../src/forecast { Edge, Projection }
import ../../src/ponds { OwnPond }
import ./form_parts { Buttons, FormDialog }
import ./format

pub view AskDialog(pond: OwnPond, projection: Projection, edge: Edge?, on.close) {
  live decision = calls.deciding_on(projection)

  <FormDialog label="Request a harvest" on.close={on.close()}>
    <form
      on.submit={
        _ = await Server.deals.ask(pond.id, @decision.seen, form)
        toasts.show("Your request has been sent.", kind: :success)
        await on.close()
      }
    >
      <h2>"Request a harvest of {pond.details.name}"</h2>
      <dl class="facts">
        <div><dt>"Week of"</dt><dd>{format.day(projection.week)}</dd></div>
        <div>
          <dt>"Projected size"</dt>
          <dd>"{format.grams(projection.size)}, grade {projection.grade}"</dd>
        </div>
        <div><dt>"Projected weight"</dt><dd>{format.kilos(projection.kilos)}</dd></div>
        <div><dt>"List price"</dt><dd>"{format.money(projection.list_price)} a kg"</dd></div>
      </dl>
      <label>"Note to the buyer (optional)" <textarea name="note" rows="2"></textarea></label>
      <p class="muted">
        "The buyer sees these and your last sample, and answers with a price for each grade. Your feed cost stays private."
      </p>
      if edge is some(lower) {
        <p class="alert warning">
          "This week is close to the edge. If the shrimp are 5% smaller, the same weight is worth {format.at_edge(lower)} a kg, after feed. Only you see this."
        </p>
      }
      <Buttons submit="Send request" on.cancel={on.close()}/>
    </form>
  </FormDialog>
}
