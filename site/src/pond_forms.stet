// The forms for a pond's name and estimates.
import calls
import editing { Draft }
import router
import time
import widgets/dialog
import ../../share/crop { Estimates, Stock }
import ../../src/ponds { Details, OwnPond }
import ./layout { Field }

pub view NewPondDialog(today: time.Date, on.close) {
  var draft = Draft<Details>.blank().preset((edit new) => new.estimates.stock.counted_on.set(today))

  <dialog.Dialog class="form-dialog" aria-label="Add a pond" on.close={on.close()}>
    <form
      edits={edit @draft}
      key={1}
      on.submit={
        id = await Server.ponds.add(form)
        router.push("/ponds/{id}")
      }
    >
      <h2>"Add a pond"</h2>
      <Field label="Pond name" value={edit @draft.name} required autofocus/>
      <EstimateFields estimates={edit @draft.estimates} today={today}/>
      <footer>
        <button type="button" on.click={on.close()}>"Cancel"</button>
        <button class="primary">"Add"</button>
      </footer>
    </form>
  </dialog.Dialog>
}

pub view EditPondDialog(pond: OwnPond, today: time.Date, on.close) {
  var draft = Draft.of(pond.details)

  <dialog.Dialog class="form-dialog" aria-label="Edit this pond" on.close={on.close()}>
    <form
      edits={edit @draft}
      key={pond.id}
      on.submit={
        await Server.ponds.update(pond.id, form)
        await on.close()
      }
    >
      <h2>"Edit this pond"</h2>
      <Field label="Pond name" value={edit @draft.name} required/>
      <EstimateFields
        estimates={edit @draft.estimates}
        today={today}
        saved={pond.details.estimates.stock}
      />
      <footer>
        <button type="button" on.click={on.close()}>"Cancel"</button>
        <button class="primary">"Save"</button>
      </footer>
    </form>
  </dialog.Dialog>
}

pub view NewCropDialog(pond: OwnPond, today: time.Date, on.close) {
  live decision = calls.deciding_on(pond)
  var draft = Draft<Details>.blank().preset((edit new) => {
    new.name.set(pond.details.name)
    new.estimates.stock.counted_on.set(today)
  })

  <dialog.Dialog class="form-dialog" aria-label="Start a new crop" on.close={on.close()}>
    <form
      edits={edit @draft}
      key={pond.id}
      on.submit={
        await Server.ponds.restock(@decision.seen, form)
        await on.close()
      }
    >
      <hgroup>
        <h2>"Start a new crop"</h2>
        <p>"The last crop's samples are cleared. Its harvest stays in your list."</p>
      </hgroup>
      <Field label="Pond name" value={edit @draft.name} required/>
      <EstimateFields estimates={edit @draft.estimates} today={today}/>
      <footer>
        <button type="button" on.click={on.close()}>"Cancel"</button>
        <button class="primary">"Start"</button>
      </footer>
    </form>
  </dialog.Dialog>
}

// `saved` is the count that's being edited, which a new pond or crop doesn't have.
view EstimateFields(edit estimates: Draft<Estimates>, today: time.Date, saved: Stock? = none) {
  var has_own_date = false

  // A new count with the old date would have its losses taken off twice, and the old count with a
  // new date would get them back.
  fn date_the_count() {
    if @has_own_date { return }
    alive = @estimates.stock.alive.value()
    day = if saved is some(stock) and alive == stock.alive { stock.counted_on } else { today }
    @estimates.stock.counted_on.set(day)
  }

  <div class="field-pair">
    <Field
      label="Shrimp alive"
      hint="Your best estimate."
      inputmode="numeric"
      value={edit @estimates.stock.alive}
      on.change={date_the_count()}
      required
    />
    <Field
      label="Estimated on"
      hint="Losses are counted from this day."
      type="date"
      value={edit @estimates.stock.counted_on}
      on.change={@has_own_date = true}
      required
    />
  </div>
  <div class="field-pair">
    <Field
      label="Losses per week (%)"
      hint="The share that you expect to die."
      inputmode="decimal"
      value={edit @estimates.stock.weekly_loss}
      required
    />
    <Field
      label="Feed per day ($)"
      hint="The buyer never sees this."
      inputmode="decimal"
      value={edit @estimates.daily_feed}
      required
    />
  </div>
}
