// A farmer's request to harvest in a certain week, and what becomes of it.
import time
import server/store
import ../share/crop { CropNumber, Sample }
import ../share/grades { Grade, Ladder }
import ../share/statement { Statement }
import ../share/units { Kilos, Money, Price }
import ./calendar { day_number }
import ./forecast { Deal, Projection }

pub type Note = Text where it.char_count() <= 500, "Keep this to 500 characters."

pub type Reason = Text
  where not it.is_blank() and it.char_count() <= 500, "Say why, in up to 500 characters."

// A request is `waiting` for a price, and later a weight is `awaiting` the farm. The Closed tab has
// the requests that are settled. The page shows `label`, and the search goes by it.
pub table Status | has_price: Bool | has_weight: Bool | is_settled: Bool | label: Str {
  waiting        | false           | false            | false            | "Waiting for a price"
  confirmed      | true            | false            | false            | "Confirmed"
  awaiting       | true            | true             | false            | "Awaiting the farm"
  disputed       | true            | true             | false            | "Disputed"
  accepted       | true            | true             | true             | "Accepted"
  declined       | false           | false            | true             | "Declined"
  withdrawn      | false           | false            | true             | "Withdrawn"
  expired        | false           | false            | true             | "Expired"
  canceled       | true            | false            | true             | "Called off"
}

pub Status is store.Row { awaiting as "delivered" }

// Whether the buyer is still expecting the shrimp.
pub fn Status.is_open(self) -> Bool { self is :waiting | :confirmed }

pub fn Status.is_sold(self) -> Bool { self is :confirmed or @has_weight }

pub table may_follow(earlier: Status, later: Status) -> Bool {
  :waiting   | :confirmed or :declined or :withdrawn or :expired => true
  :confirmed | :awaiting or :canceled               => true
  :awaiting  | :confirmed or :disputed or :accepted => true
  :disputed  | :confirmed or :awaiting or :accepted => true
  _          | _                                    => false
}

// All that the buyer learns about a pond. It's copied when the farmer asks, and never changes.
// Anyone can give their farm any name, so the email address says whose it is.
pub data Terms { farm_email: Text, pond_name: Text, projection: Projection, last_sample: Sample }

// One line of a request's history. `by` is a name, and `statement` is the one that was recorded or
// answered. Anyone can take any name, so `by_id` says whose account it was. An earlier release's
// steps don't have that.
pub data Step {
  status: Status,
  by: Text,
  at: Moment,
  note: Note = "",
  statement: Statement? = none,
  by_id: Text? = none,
}

pub Step is store.Row {
  version = 2

  fn upgrade(take old: StepV1) -> Step {
    Step {
      status: old.status,
      by: old.by,
      at: old.at,
      note: old.note,
      statement: old.kilos.map(kilos => Statement { graded: [kilos] }),
      by_id: old.by_id,
    }
  }
}

// `confirmed` has the grades that the harvest is paid by.
pub data Request {
  pond_id: Text,
  crop: CropNumber,
  terms: Terms,
  status: Status = :waiting,
  confirmed: Ladder? = none,
  history: List<Step>,
} where (confirmed is not none) == status.has_price

pub Request is store.Row {
  version = 2

  fn upgrade(take old: RequestV1) -> Request {
    Request {
      pond_id: old.pond_id,
      crop: CropNumber(old.crop),
      terms: old.terms,
      status: old.status,
      confirmed: old.price.map(any_size),
      history: old.history,
    }
  }
}

pub fn Request.week(self) -> time.Date { @terms.projection.week }

// A request expires if its week ends with no answer. That isn't saved until the farm moves on, so
// this is the status to go by.
pub fn Request.status_on(self, today: time.Date) -> Status {
  if @status is :waiting and @week() < today.monday() { :expired } else { @status }
}

// Whether there's a request, and it's still open in the week whose Monday has this number.
pub spec fn is_open_in(saved: Request?, monday: Int) -> Bool {
  asked = saved else return false
  asked.status is :confirmed
    or (asked.status is :waiting and day_number(asked.terms.projection.week) >= monday)
}

// A statement can be corrected, so the last one counts.
pub fn Request.statement(self) -> Statement? { @history.last()?.statement }

// What was delivered, or until then what's projected.
pub fn Request.kilos(self) -> Int { @statement()?.delivered() else @terms.projection.kilos }

// The one grade that a list shows.
pub fn Request.grade(self) -> Text {
  ladder = @confirmed else return @terms.projection.grade
  ladder.grades[@statement()?.main_position() else ladder.position_of(@terms.projection.size)].name
}

// The one price that a list shows.
pub fn Request.price(self) -> Money? {
  ladder = try @confirmed
  @statement()?.average_price(ladder) else ladder.grade_of(@terms.projection.size).price
}

// What the harvest comes to at its confirmed prices, unless it was called off.
pub fn Request.total(self) -> Money? {
  if @status is :canceled { return none }
  ladder = try @confirmed
  if @statement() is some(landed) { return landed.total(ladder) }
  @projected_total(ladder.grade_of(@terms.projection.size).price)
}

pub fn Request.projected_total(self, price: Money) -> Money { price * @terms.projection.kilos }

pub fn Request.deal(self) -> Deal? {
  if @status is :confirmed { Deal { week: @week(), ladder: try @confirmed } } else { none }
}

// The request after a step that leaves its prices alone.
pub fn Request.after(self, step: Step) -> Request {
  Request { ..self, status: step.status, history: @history + [step] }
}

// ## What earlier releases saved

// A harvest had one price, whatever grade it landed in.
data RequestV1 {
  pond_id: Text,
  crop: Int,
  terms: Terms,
  status: Status = :waiting,
  price: Price? = none,
  history: List<Step>,
} where (price is not none) == status.has_price

pub RequestV1 is store.Row

// A weight was one figure.
data StepV1 {
  status: Status,
  by: Text,
  at: Moment,
  note: Note = "",
  kilos: Kilos? = none,
  by_id: Text? = none,
}

pub StepV1 is store.Row

fn any_size(price: Price) -> Ladder {
  claim result.grades.size == 1 and result.grades[0].price == price

  Ladder { grades: [Grade { id: 1, name: "Any size", from: 0, price }] }
}
