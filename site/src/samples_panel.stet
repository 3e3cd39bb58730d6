// A pond's samples, and the form for the next one.
import calls
import fields
import icons { Icon }
import time
import extra/data_table
import widgets/dialog
import ../../share/crop { Sample }
import ../../share/units { Grams }
import ../../src/ponds { OwnPond }
import ../../src/samples
import ./format
import ./layout { Field }

pub view SamplesPanel(pond: OwnPond, today: time.Date) {
  <div class="card stack samples">
    <h2>"Samples"</h2>
    // allow(unchecked-edit): This only adds a sample, and suggests today's date for it.
    <form
      class="sample-form"
      on.submit={
        await Server.samples.add(pond.id, form)
        form.reset()
      }
    >
      <Field label="Sampled on" name="day" type="date" value={today} required/>
      <Field
        label="Average weight (g)"
        id="sample-weight"
        name="weight"
        inputmode="decimal"
        autocomplete="off"
        required
      />
      <button>"Add sample"</button>
    </form>
    if not pond.samples.is_empty() { <SampleTable pond={pond}/> }
  </div>
}

// `weekly_gain` is the rate since the sample before, which the first doesn't have.
data SampleRow { sample: Sample, weekly_gain: Grams? }
SampleRow is fields.Fields

fn newest_first(oldest_first: [Sample]) -> List<SampleRow> {
  var rows = List<SampleRow>()
  for position, sample in reverse oldest_first {
    gain = if position > 0 { weekly_gain(oldest_first[position - 1], sample) } else { none }
    rows.push(SampleRow { sample, weekly_gain: gain })
  }

  rows
}

fn weekly_gain(earlier: Sample, later: Sample) -> Grams? {
  gained: Grams = later.weight - earlier.weight
  gained.mul_div(7, time.days_between(earlier.day, later.day), :half_up)
}

view SampleTable(pond: OwnPond) {
  live columns = [
    data_table.column("sample.day", "Day", sortable: false),
    data_table.column("sample.weight", "Weight", sortable: false),
    data_table.column("weekly_gain", "Gain a week", sortable: false),
    data_table.actions_column("Remove"),
  ]
  live table = data_table.table(newest_first(pond.samples), row => "{row.sample.day}", @columns)

  <data_table.Table table={@table} label="Samples" cards={false} style.max-height="20rem">
    view cell(row, field) {
      match field {
        "sample.day" => "{format.day(row.sample.day)}"
        "sample.weight" => "{format.grams(row.sample.weight)}"
        "weekly_gain" => "{row.weekly_gain.map(format.grams) else "–"}"
        else => <RemoveButton pond_id={pond.id} sample={row.sample}/>
      }
    }
  </data_table.Table>
  if @table.page_count > 1 { <data_table.Footer table={@table}/> }
}

view RemoveButton(pond_id: Str, sample: Sample) {
  live decision = calls.deciding_on(sample)
  live label = "Remove the sample of {format.day(sample.day)}"

  <button
    class="ghost icon small"
    aria-label={@label}
    on.click={
      if await dialog.confirm("{@label}?", accept: "Remove", is_destructive: true) {
        await Server.samples.remove(pond_id, @decision.seen)
      }
    }
  >
    <Icon name={icons.trash_2}/>
  </button>
}
