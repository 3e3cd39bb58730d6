import ./grades { three_grades }

// For three grades.
pub fn all_medium(kilos: Kilos) -> Statement { Statement { graded: [0, kilos, 0] } }

fn the_deal() -> Ladder { three_grades(medium: 5.2, large: 6.4) }

test "each grade is paid at its own price, and what's rejected is delivered but unpaid" {
  landed = Statement { graded: [50, 1_100, 700], rejected: 30, reason: "Soft shell" }
  expect List.filled_by(3, position => landed.amount(the_deal(), position)) == [200, 5_720, 4_480]
  expect landed.delivered() == 1_880 and landed.total(the_deal()) == 10_400
  expect landed.average_price(the_deal()) == 5.62 and landed.main_position() == 1
}

test "an average is to the nearest cent, with halves up" {
  close = three_grades(medium: 4.01)
  expect Statement { graded: [1, 1, 0] }.average_price(close) == 4.01
  expect Statement { graded: [501, 500, 0] }.average_price(close) == 4
}

test "of grades with equal kilograms, the larger is the main one" {
  expect Statement { graded: [0, 900, 900] }.main_position() == 2
  expect Statement { graded: [900, 900, 0], rejected: 901, reason: "Soft" }.main_position() == 1
}

test "moving a kilogram to a larger grade never costs the farm, and rejecting one never pays" (
  small: Kilos,
  medium: Kilos,
  large: Kilos,
) {
  (few, more) = (small / 2, medium / 2)
  first = Statement { graded: [few + 1, more, large] }
  moved = Statement { graded: [few, more + 1, large] }
  rejected = Statement { graded: [few, more, large], rejected: 1, reason: "Soft" }
  expect moved.total(the_deal()) - first.total(the_deal()) == 1.2
  expect first.total(the_deal()) - rejected.total(the_deal()) == 4
  expect moved.delivered() == first.delivered() and rejected.delivered() == first.delivered()
  expect 4 <= first.average_price(the_deal()) <= 6.4
}
