// Where things go on the chart of a pond's value. Positions are percentages of the plot.
import ../../src/forecast { Week }

// A run of weeks that have the same grade and price. `first` is the position of its first week, and
// `is_step_up` says that it's another grade than the last run's, and pays more.
pub data Band { key first: Size, week_count: Size, is_step_up: Bool }

pub fn bands(weeks: [Week]) -> List<Band> {
  var found = List<Band>()
  for position, week in weeks {
    earlier = weeks[if position > 0 { position - 1 } else { 0 }]
    if position > 0 and earlier.grade == week.grade and earlier.price == week.price {
      found[found.size - 1].week_count += 1
    } else {
      is_step_up = earlier.grade != week.grade and earlier.price < week.price
      found.push(Band { first: position, week_count: 1, is_step_up })
    }
  }

  found
}

// How far down the plot each week's value is. The most valuable is at 0 and the least at 100.
pub fn depths(weeks: [Week]) -> List<Int> {
  values = weeks.map(week => week.value.units)
  (low, high) = (values.min() else 0, values.max() else 0)
  values.map(value => if high == low { 50 } else { (high - value) * 100 / (high - low) })
}

// The points of an SVG line through the middle of each week's column, which is 100 wide.
pub fn line_points(weeks: [Week]) -> Text {
  var points = List<Text>()
  for position, depth in depths(weeks) { points.push("{position * 100 + 50},{depth}") }
  points.join(" ")
}
