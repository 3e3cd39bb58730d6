// The form for a pond's next sample.
import calls { Seen }
import form_state
import time
import ../../share/crop { CropNumber }
import ../../src/ponds { OwnPond }
import ../../src/samples
import ./form_parts { Field }

pub view SampleForm(pond: OwnPond, today: time.Date) {
  // `crop` is the one that the sample is for. An empty form follows the crop that's shown. Once the
  // farmer has begun, it stays with the crop that was shown then, until it's sent.
  var begun_in: CropNumber? = none
  live crop = @begun_in else pond.crop

  // A sample that was typed and erased again isn't one that they've begun.
  task forget_erased {
    restart on pond.crop

    if not form_state.is_dirty("sample-form") { @begun_in = none }
  }

  // If that crop has gone, the form is emptied, so the reason is shown outside it. Keep these vars
  // apart, since Stet won't put typing back after a reload if it has changed a record or a case.
  var refusal: Text? = none

  // The key stops a reload from putting one crop's typing back for another. If `begun_in` were
  // cleared in on.submit, the form would go while it's sending, and Stet would repeat the refusal.
  // allow(unchecked-edit): This only adds a sample, and suggests today's date for it.
  <form
    id="sample-form"
    class="sample-form"
    key={@crop}
    on.input={(@begun_in, @refusal) = (@crop, none)}
    on.reset={@begun_in = none}
    on.submit={
      await Server.samples.add(pond.id, Seen.of(@crop), form) catch e {
        if e.code != "changed_elsewhere" { fail e }
        @refusal = e.message
      }
      form.reset()
    }
  >
    <Field label="Sampled on" name="day" type="date" value={today} required/>
    <Field
      label="Average weight (g)"
      id="sample-weight"
      name="weight"
      inputmode="decimal"
      autocomplete="off"
      required
    />
    <button>"Add sample"</button>
  </form>
  if @refusal is some(reason) { <p class="alert warning" role="alert">{reason}</p> }
}
