// The forms for a pond's name and estimates. They share their fields, but each has its own form
// tag, since Stet needs a draft to be in the view that has its form.
import calls
import editing { Draft }
import router
import time
import ../../share/crop { Stock }
import ../../src/ponds { Details, OwnPond }
import ./form_parts { Buttons, Field, FormDialog }

pub view NewPondDialog(today: time.Date, on.close) {
  var draft = Draft<Details>.blank().preset((edit new) => new.estimates.stock.counted_on.set(today))

  <FormDialog label="Add a pond" on.close={on.close()}>
    <form
      edits={edit @draft}
      key={1}
      on.submit={
        id = await Server.ponds.add(form)
        router.push("/ponds/{id}")
      }
    >
      <h2>"Add a pond"</h2>
      <PondFields details={edit @draft} today={today} focuses_name={true}/>
      <Buttons submit="Add" on.cancel={on.close()}/>
    </form>
  </FormDialog>
}

pub view EditPondDialog(pond: OwnPond, today: time.Date, on.close) {
  var draft = Draft.of(pond.details)

  <FormDialog label="Edit this pond" on.close={on.close()}>
    <form
      edits={edit @draft}
      key={pond.id}
      on.submit={
        await Server.ponds.update(pond.id, form)
        await on.close()
      }
    >
      <h2>"Edit this pond"</h2>
      <PondFields details={edit @draft} today={today} saved={pond.details.estimates.stock}/>
      <Buttons submit="Save" on.cancel={on.close()}/>
    </form>
  </FormDialog>
}

pub view NewCropDialog(pond: OwnPond, today: time.Date, on.close) {
  live decision = calls.deciding_on(pond)
  var draft = Draft<Details>.blank().preset((edit new) => {
    new.name.set(pond.details.name)
    new.estimates.stock.counted_on.set(today)
  })

  <FormDialog label="Start a new crop" on.close={on.close()}>
    <form
      edits={edit @draft}
      key={pond.id}
      on.submit={
        await Server.ponds.restock(@decision.seen, form)
        await on.close()
      }
    >
      <hgroup>
        <h2>"Start a new crop"</h2>
        <p>"The last crop's samples are cleared. Its harvest stays in your list."</p>
      </hgroup>
      <PondFields details={edit @draft} today={today}/>
      <Buttons submit="Start" on.cancel={on.close()}/>
    </form>
  </FormDialog>
}

// `saved` is the count that's being edited, which a new pond or crop doesn't have.
view PondFields(
  edit details: Draft<Details>,
  today: time.Date,
  saved: Stock? = none,
  focuses_name: Bool = false,
) {
  var has_own_date = false

  // A new count with the old date would have its losses taken off twice, and the old count with a
  // new date would get them back.
  fn date_the_count() {
    if @has_own_date { return }
    alive = @details.estimates.stock.alive.value()
    day = if saved is some(stock) and alive == stock.alive { stock.counted_on } else { today }
    @details.estimates.stock.counted_on.set(day)
  }

  <Field label="Pond name" value={edit @details.name} required autofocus={focuses_name}/>
  <div class="field-pair">
    <Field
      label="Shrimp alive"
      hint="Your best estimate."
      inputmode="numeric"
      value={edit @details.estimates.stock.alive}
      on.change={date_the_count()}
      required
    />
    <Field
      label="Estimated on"
      hint="Losses are counted from this day."
      type="date"
      value={edit @details.estimates.stock.counted_on}
      on.change={@has_own_date = true}
      required
    />
  </div>
  <div class="field-pair">
    <Field
      label="Losses per week (%)"
      hint="The share that you expect to die."
      inputmode="decimal"
      value={edit @details.estimates.stock.weekly_loss}
      required
    />
    <Field
      label="Feed per day ($)"
      hint="The buyer never sees this."
      inputmode="decimal"
      value={edit @details.estimates.daily_feed}
      required
    />
  </div>
}
