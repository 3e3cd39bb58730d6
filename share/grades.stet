// The size grades that the packing house pays by.
import ./units { Price, Weight }

pub const max_grades = 20

pub type GradeName = Text
  where not it.is_blank() and it.char_count() <= 16, "Enter a name of up to 16 characters."

// A grade runs from its own weight up to, but not including, the next grade's. Its id lets
// the editor match up two buyers' changes.
pub data Grade { key id: Int, name: GradeName, from: Weight, price: Price }

// The grades begin at 0 g and the last has no upper end, so they leave no gap and can't overlap.
// A larger grade never pays less.
pub data Ladder { grades: List<Grade> } where is_ladder(grades)

pub fn is_ladder(grades: [Grade]) -> Bool {
  claim result
    == (1 <= grades.size <= max_grades and grades[0].from == 0 and every high in 0..grades.size {
      every low in 0..high {
        grades[low].from < grades[high].from and grades[low].price <= grades[high].price
      }
    })

  if not (1 <= grades.size <= max_grades and grades[0].from == 0) { return false }
  for high, larger in grades {
    if not grades[..high].all(it => it.from < larger.from and it.price <= larger.price) {
      return false
    }
  }

  true
}

// A price list has to, but the grades that are confirmed for a harvest may have equal prices.
pub fn Ladder.rises_at_each_grade(self) -> Bool {
  for larger in 1..@grades.size {
    if @grades[larger - 1].price >= @grades[larger].price { return false }
  }

  true
}

// Where the grade at this position ends, or none for the largest.
pub fn Ladder.end_of(self, position: Size) -> Weight? { @grades.get(position + 1)?.from }

// The position of the one grade that a size belongs to.
pub fn Ladder.position_of(self, size: Weight) -> Size {
  claim never panics
  claim result < @grades.size
  claim every position in 0..@grades.size { @covers(position, size) == (position == result) }

  @grades.find_last_where(grade => grade.from <= size) else panic("the first grade begins at 0 g")
}

pub fn Ladder.grade_of(self, size: Weight) -> Grade {
  claim any position in 0..@grades.size { @covers(position, size) and result == @grades[position] }

  @grades[@position_of(size)]
}

spec fn Ladder.covers(self, position: Int, size: Weight) -> Bool {
  @grades[position].from <= size
    and (position == @grades.size - 1 or size < @grades[position + 1].from)
}

pub proof fn growing_never_lowers_the_price(ladder: Ladder, smaller: Weight, larger: Weight) {
  claim if smaller <= larger {
    ladder.grade_of(smaller).price <= ladder.grade_of(larger).price
  }
}
