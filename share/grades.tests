// Small under 15 g at $4, Medium under 20 g at $5, and Large at $6.50.
pub fn three_grades(medium: Price = 5, large: Price = 6.5) -> Ladder {
  Ladder {
    grades: [
      Grade { id: 1, name: "Small", from: 0, price: 4 },
      Grade { id: 2, name: "Medium", from: 15, price: medium },
      Grade { id: 3, name: "Large", from: 20, price: large },
    ],
  }
}

test "a size on a boundary is in the larger grade" {
  ladder = three_grades()
  expect ladder.grade_of(each(0, 14.9)).name == "Small"
  expect ladder.grade_of(each(15, 19.9)).name == "Medium"
  expect ladder.grade_of(each(20, 200)).name == "Large"
}

test "grades with a gap, an overlap or a falling price aren't a ladder" {
  [small, medium, large] = three_grades().grades else panic("there are three")
  expect is_ladder([small]) and is_ladder([small, large])
  expect not is_ladder([])
  expect not is_ladder([medium, large])
  expect not is_ladder([small, large, medium])
  expect not is_ladder([small, medium, Grade { ..large, from: 15 }])
  expect not is_ladder([small, medium, Grade { ..large, price: 4.99 }])
}

test "a ladder may have equal prices, but then it doesn't rise at each grade" {
  var level = copy three_grades().grades
  level[each(0, 2)].price = 5
  expect is_ladder(level) and not Ladder { grades: level }.rises_at_each_grade()
  expect three_grades().rises_at_each_grade()
}
