// What a harvest weighed in each grade, and what that comes to.
import ./grades { Ladder }
import ./units { Kilos, Money }

pub type RejectionReason = Text where it.char_count() <= 500, "Keep this to 500 characters."

// `graded` has the kilograms in each confirmed grade, smallest first. A statement holds no price or
// sum of its own, so it can't disagree with its grades or with its lines.
pub data Statement { graded: List<Kilos>, rejected: Kilos = 0, reason: RejectionReason = "" }

pub fn Statement.paid_kilos(self) -> Int { @graded.sum(kilos => Int(kilos)) }

pub fn Statement.delivered(self) -> Int {
  claim result == @graded.sum(kilos => Int(kilos)) + @rejected

  @paid_kilos() + @rejected
}

// What the line at this position comes to.
pub fn Statement.amount(self, confirmed: Ladder, position: Size) -> Money {
  claim result.units == @graded[position] * confirmed.grades[position].price.units

  confirmed.grades[position].price * @graded[position]
}

pub fn Statement.total(self, confirmed: Ladder) -> Money {
  require @graded.size == confirmed.grades.size
  claim result.units == cents_for(self, confirmed, @graded.size)

  var total: Money = 0
  for position in 0..@graded.size { total += @amount(confirmed, position) }

  total
}

// Each of the first `count` grades' kilograms times its price, added up.
pub spec fn cents_for(statement: Statement, confirmed: Ladder, count: Int) -> Int {
  require count <= statement.graded.size and count <= confirmed.grades.size

  if count <= 0 { return 0 }
  cents_for(statement, confirmed, count - 1)
    + statement.graded[count - 1] * confirmed.grades[count - 1].price.units
}

// However a harvest is graded, no kilogram in a grade fetches less than the lowest confirmed price,
// and the packing house pays no more than the highest for those, and nothing for the rest.
pub proof fn stays_within_confirmed_prices(statement: Statement, confirmed: Ladder, count: Size) {
  require count <= statement.graded.size and count <= confirmed.grades.size

  spec paid = statement.graded[..count].sum(kilos => Int(kilos))
  claim cents_for(statement, confirmed, count) >= paid * confirmed.grades[0].price.units
  claim cents_for(statement, confirmed, count)
    <= paid * confirmed.grades[confirmed.grades.size - 1].price.units

  if count > 0 {
    stays_within_confirmed_prices(statement, confirmed, count - 1)
  }
}

pub fn Statement.average_price(self, confirmed: Ladder) -> Money {
  // It's the nearest cent, and a half goes up.
  claim @graded.size == confirmed.grades.size
    and (2 * result.units - 1) * @paid_kilos()
      <= 2 * cents_for(self, confirmed, @graded.size)
      < (2 * result.units + 1) * @paid_kilos()

  @total(confirmed).div(@paid_kilos(), :half_up)
}

// The position of the grade that has most kilograms, or of the largest among equals.
pub fn Statement.main_position(self) -> Size {
  require not @graded.is_empty()
  claim result < @graded.size
  claim every kilos in @graded { kilos <= @graded[result] }
  claim every larger in result + 1..@graded.size { @graded[larger] < @graded[result] }

  var main: Size = 0
  for position, kilos in @graded {
    if kilos >= @graded[main] { main = position }
  }

  main
}
