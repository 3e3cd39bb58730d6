// A pond's samples, and the form for the next one.
import calls { Seen }
import fields
import icons { Icon }
import time
import extra/data_table
import widgets/dialog
import ../../share/crop { CropNumber, Sample }
import ../../share/units { Grams }
import ../../src/ponds { OwnPond }
import ../../src/samples
import ./format
import ./sample_form { SampleForm }

// A sample, and the crop that it was shown in.
pub data CropSample { crop: CropNumber, sample: Sample }

pub view SamplesPanel(pond: OwnPond, today: time.Date, on.remove: CropSample) {
  <div class="card stack samples">
    <h2>"Samples"</h2>
    <SampleForm pond={pond} today={today}/>
    if not pond.samples.is_empty() {
      <SampleTable
        pond={pond}
        on.remove={on.remove(CropSample { crop: pond.crop, sample: value })}
      />
    }
  </div>
}

// `weekly_gain` is the rate since the sample before, which the first doesn't have.
data SampleRow { sample: Sample, weekly_gain: Grams? }
SampleRow is fields.Fields

fn newest_first(oldest_first: [Sample]) -> List<SampleRow> {
  var rows = List<SampleRow>()
  for position, sample in reverse oldest_first {
    gain = if position > 0 { weekly_gain(oldest_first[position - 1], sample) } else { none }
    rows.push(SampleRow { sample, weekly_gain: gain })
  }

  rows
}

fn weekly_gain(earlier: Sample, later: Sample) -> Grams? {
  gained: Grams = later.weight - earlier.weight
  gained.mul_div(7, time.days_between(earlier.day, later.day), :half_up)
}

view SampleTable(pond: OwnPond, on.remove: Sample) {
  live columns = [
    data_table.column("sample.day", "Day", sortable: false),
    data_table.column("sample.weight", "Weight", sortable: false),
    data_table.column("weekly_gain", "Gain a week", sortable: false),
    data_table.actions_column("Remove"),
  ]
  live table = data_table.table(newest_first(pond.samples), row => "{row.sample.day}", @columns)

  <data_table.Table table={@table} label="Samples" cards={false} style.max-height="20rem">
    view cell(row, field) {
      match field {
        "sample.day" => "{format.day(row.sample.day)}"
        "sample.weight" => "{format.grams(row.sample.weight)}"
        "weekly_gain" => "{row.weekly_gain.map(format.grams) else "–"}"
        else => <RemoveButton sample={row.sample} on.click={on.remove(row.sample)}/>
      }
    }
  </data_table.Table>
  if @table.page_count > 1 { <data_table.Footer table={@table}/> }
}

view RemoveButton(sample: Sample, on.click) {
  <button class="ghost icon small" aria-label={removal_label(sample)} on.click={on.click()}>
    <Icon name={icons.trash_2}/>
  </button>
}

fn removal_label(sample: Sample) -> Text { "Remove the sample of {format.day(sample.day)}" }

// A change of crop may take the sample's row away, and `dialog.confirm` would then go with it.
pub view RemoveSampleDialog(pond_id: Str, chosen: CropSample, on.close) {
  live question = "{removal_label(chosen.sample)}?"

  <dialog.AlertDialog aria-label={@question} on.close={on.close()}>
    <form
      on.submit={
        on.close()
        // allow(unchecked-edit): The question is about these, and a refresh doesn't change them.
        await Server.samples.remove(pond_id, Seen.of(chosen.crop), Seen.of(chosen.sample))
      }
    >
      <h2>{@question}</h2>
      <footer>
        <button type="button" autofocus on.click={on.close()}>"Cancel"</button>
        <button class="danger">"Remove"</button>
      </footer>
    </form>
  </dialog.AlertDialog>
}
