// The form in which a buyer records a statement, or corrects one.
import calls { Seen }
import ../../share/grades { Ladder }
import ../../share/statement { RejectionReason, Statement }
import ../../share/units { Kilos }
import ../../src/deals
import ../../src/harvests { Harvest, Standing }
import ./form_parts { Buttons, Field }
import ./format

data Line { kilos: Kilos? }

fn blank_if_zero(kilos: Kilos?) -> Kilos? {
  if kilos == 0 { none } else { kilos }
}

fn statement_of(lines: [Line], rejected: Kilos?, reason: RejectionReason) -> Statement {
  Statement { graded: lines.map(line => line.kilos else 0), rejected: rejected else 0, reason }
}

pub view WeighForm(harvest: Harvest, confirmed: Ladder, seen: Seen<Standing>, on.close) {
  var typed_lines = List.filled_by(confirmed.grades.size, position => Line {
    kilos: blank_if_zero(harvest.standing.statement?.graded[position]),
  })

  var typed_rejected = blank_if_zero(harvest.standing.statement?.rejected)
  var typed_reason: Text = harvest.standing.statement?.reason else ""
  live so_far = statement_of(@typed_lines, @typed_rejected, "")

  fn record(lines: List<Line>, rejected: Kilos?, reason: RejectionReason) {
    await Server.deals.weigh(seen, statement_of(lines, rejected, reason))
  }

  <form
    on.submit={
      await record(form)
      await on.close()
    }
  >
    <hgroup>
      <h2>"What was delivered?"</h2>
      <p>
        "The farm projected {format.kilos(harvest.terms.projection.kilos)}. A blank counts as 0."
      </p>
    </hgroup>
    <div class="grade-fields">
      for i, grade in confirmed.grades {
        <Field
          label="{grade.name} (kg)"
          hint="{format.money(grade.price)} a kg"
          name="lines[{i}].kilos"
          inputmode="numeric"
          value={edit @typed_lines[i].kilos}
          autofocus={i == 0}
        />
      }
      <Field
        label="Rejected (kg)"
        hint="Unpaid"
        name="rejected"
        inputmode="numeric"
        value={edit @typed_rejected}
      />
    </div>
    <div class="field">
      <label>
        "Reason for rejecting"
        <textarea name="reason" rows="2" value={edit @typed_reason}></textarea>
      </label>
    </div>
    if @so_far.delivered() > 0 {
      <p class="alert" role="status">
        "That's {format.kilos(@so_far.delivered())} in all, and comes to {format.money(@so_far.total(confirmed))}."
      </p>
    }
    <p class="muted">"The farm will be mailed. The statement isn't final until they accept it."</p>
    <Buttons submit="Record it" on.cancel={on.close()}/>
  </form>
}
