// A pond's samples, and the form for the next one.
import calls { Seen }
import fields
import form_state
import icons { Icon }
import time
import extra/data_table
import widgets/dialog
import ../../share/crop { CropNumber, Sample }
import ../../share/units { Grams }
import ../../src/ponds { OwnPond }
import ../../src/samples
import ./form_parts { Field }
import ./format

pub view SamplesPanel(pond: OwnPond, today: time.Date, on.remove: Sample) {
  // The crop that was shown when the farmer began to enter this sample. The form has it as its key,
  // so that a reload doesn't put one crop's typing back for another.
  var begun_in: CropNumber? = none
  var refusal: Text? = none
  live crop = @begun_in else pond.crop

  // A sample that was typed and erased again isn't one that they've begun.
  task forget_erased {
    restart on pond.crop

    if not form_state.is_dirty("sample-form") { @begun_in = none }
  }

  <div class="card stack samples">
    <h2>"Samples"</h2>
    // allow(unchecked-edit): This only adds a sample, and suggests today's date for it.
    <form
      id="sample-form"
      class="sample-form"
      key={@crop}
      on.input={(@begun_in, @refusal) = (@crop, none)}
      on.reset={@begun_in = none}
      on.submit={
        await Server.samples.add(pond.id, Seen.of(@crop), form) catch e {
          if e.code != "changed_elsewhere" { fail e }
          @refusal = e.message
        }
        form.reset()
      }
    >
      <Field label="Sampled on" name="day" type="date" value={today} required/>
      <Field
        label="Average weight (g)"
        id="sample-weight"
        name="weight"
        inputmode="decimal"
        autocomplete="off"
        required
      />
      <button>"Add sample"</button>
    </form>
    if @refusal is some(reason) { <p class="alert warning" role="alert">{reason}</p> }
    if not pond.samples.is_empty() { <SampleTable pond={pond} on.remove={on.remove(value)}/> }
  </div>
}

// `weekly_gain` is the rate since the sample before, which the first doesn't have.
data SampleRow { sample: Sample, weekly_gain: Grams? }
SampleRow is fields.Fields

fn newest_first(oldest_first: [Sample]) -> List<SampleRow> {
  var rows = List<SampleRow>()
  for position, sample in reverse oldest_first {
    gain = if position > 0 { weekly_gain(oldest_first[position - 1], sample) } else { none }
    rows.push(SampleRow { sample, weekly_gain: gain })
  }

  rows
}

fn weekly_gain(earlier: Sample, later: Sample) -> Grams? {
  gained: Grams = later.weight - earlier.weight
  gained.mul_div(7, time.days_between(earlier.day, later.day), :half_up)
}

view SampleTable(pond: OwnPond, on.remove: Sample) {
  live columns = [
    data_table.column("sample.day", "Day", sortable: false),
    data_table.column("sample.weight", "Weight", sortable: false),
    data_table.column("weekly_gain", "Gain a week", sortable: false),
    data_table.actions_column("Remove"),
  ]
  live table = data_table.table(newest_first(pond.samples), row => "{row.sample.day}", @columns)

  <data_table.Table table={@table} label="Samples" cards={false} style.max-height="20rem">
    view cell(row, field) {
      match field {
        "sample.day" => "{format.day(row.sample.day)}"
        "sample.weight" => "{format.grams(row.sample.weight)}"
        "weekly_gain" => "{row.weekly_gain.map(format.grams) else "–"}"
        else => <RemoveButton sample={row.sample} on.click={on.remove(row.sample)}/>
      }
    }
  </data_table.Table>
  if @table.page_count > 1 { <data_table.Footer table={@table}/> }
}

view RemoveButton(sample: Sample, on.click) {
  <button class="ghost icon small" aria-label={removal_label(sample)} on.click={on.click()}>
    <Icon name={icons.trash_2}/>
  </button>
}

fn removal_label(sample: Sample) -> Text { "Remove the sample of {format.day(sample.day)}" }

// A change of crop may take the sample's row away, and `dialog.confirm` would then go with it.
pub view RemoveSampleDialog(pond_id: Str, crop: CropNumber, sample: Sample, on.close) {
  live question = "{removal_label(sample)}?"

  <dialog.AlertDialog aria-label={@question} on.close={on.close()}>
    <form
      on.submit={
        on.close()
        // allow(unchecked-edit): The question is about these, and a refresh doesn't change them.
        await Server.samples.remove(pond_id, Seen.of(crop), Seen.of(sample))
      }
    >
      <h2>{@question}</h2>
      <footer>
        <button type="button" autofocus on.click={on.close()}>"Cancel"</button>
        <button class="danger">"Remove"</button>
      </footer>
    </form>
  </dialog.AlertDialog>
}
