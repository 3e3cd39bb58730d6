// Where a buyer writes the next price list.
import editing { Draft }
import icons { Icon }
import router
import widgets/toasts
import ../../share/grades { Grade, max_grades }
import ../../share/units { Weight }
import ../../src/prices
import ./form_parts { Buttons }
import ./layout { Shell }

// The trade names a grade by how many shrimp make a kilogram.
const count_grades: List<(Text, Weight)> = [
  ("100+", 0),
  ("80/100", 10),
  ("70/80", 12.5),
  ("60/70", 14.3),
  ("50/60", 16.7),
  ("40/50", 20),
  ("30/40", 25),
  ("20/30", 33.4),
]

view PriceEditor() at "/prices/edit" in Shell {
  live sheet = await Server.prices.to_edit()
  var draft = Draft.of(@sheet)

  fn add_count_grades() {
    for (name, from) in count_grades {
      edit grade = @draft.grades.add()
      grade.id.set(new_id())
      grade.name.set(name)
      grade.from.set(from)
    }
  }

  <title>"Post new prices"</title>
  <header>
    <hgroup>
      <h1>"Post new prices"</h1>
      <p>"Each grade runs up to where the next one starts. Start the smallest at 0 g."</p>
    </hgroup>
  </header>
  <form
    class="card price-editor"
    edits={edit @draft}
    key={1}
    on.submit={
      await Server.prices.post(form)
      toasts.show("The prices are posted.", kind: :success)
      router.push("/prices")
    }
  >
    if @draft.grades.is_empty() {
      <div class="empty">
        <p>"There are no grades yet."</p>
        <button type="button" on.click={add_count_grades()}>
          "Start from the usual count grades"
        </button>
      </div>
    } else {
      <div class="grade-rows">
        <div class="grade-row muted" aria-hidden="true">
          <small>"Grade"</small>
          <small>"Starts at (g)"</small>
          <small>"Price per kg ($)"</small>
        </div>
        for i, _grade in @draft.grades {
          <GradeFields
            grade={edit @draft.grades[i]}
            number={i + 1}
            on.remove={_ = @draft.grades.remove(i)}
          />
        }
      </div>
    }
    <div>
      <button
        type="button"
        class="ghost"
        disabled={@draft.grades.size >= max_grades}
        on.click={@draft.grades.add().id.set(new_id())}
      >
        <Icon name={icons.plus}/>
        "Add a grade"
      </button>
    </div>
    <p class="muted">"Every farm's forecasts change at once. Confirmed prices stay as they are."</p>
    <Buttons submit="Post prices" on.cancel={router.push("/prices")}/>
  </form>
}

fn new_id() -> Int { Random.below(1 << 50) }

view GradeFields(edit grade: Draft<Grade>, number: Int, on.remove) {
  <div class="grade-row">
    <div><input aria-label="Name of grade {number}" value={edit @grade.name} required/></div>
    <div>
      <input
        aria-label="Starting weight of grade {number}"
        inputmode="decimal"
        value={edit @grade.from}
        required
      />
    </div>
    <div>
      <input
        aria-label="Price of grade {number}"
        inputmode="decimal"
        value={edit @grade.price}
        required
      />
    </div>
    <button
      type="button"
      class="ghost icon"
      aria-label="Remove grade {number}"
      on.click={on.remove()}
    >
      <Icon name={icons.x}/>
    </button>
  </div>
}
