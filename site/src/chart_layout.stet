// Where things go on the chart of a pond's value. Positions are percentages of the plot.
import ../../src/forecast { Week }

// A run of weeks that are in the same grade. `first` is the position of its first week.
pub data Band { key first: Size, week_count: Size }

pub fn bands(weeks: [Week]) -> List<Band> {
  var found = List<Band>()
  for position, week in weeks {
    if position > 0 and weeks[position - 1].projection.grade == week.projection.grade {
      found[found.size - 1].week_count += 1
    } else {
      found.push(Band { first: position, week_count: 1 })
    }
  }

  found
}

// How far down the plot each week's value is. The most valuable is at 0 and the least at 100.
pub fn depths(weeks: [Week]) -> List<Int> {
  values = weeks.map(week => week.value.units)
  (low, high) = (values.min() else 0, values.max() else 0)
  values.map(value => if high == low { 50 } else { (high - value) * 100 / (high - low) })
}

// The points of an SVG line through the middle of each week's column, which is 100 wide.
pub fn line_points(weeks: [Week]) -> Text {
  var points = List<Text>()
  for position, depth in depths(weeks) { points.push("{position * 100 + 50},{depth}") }
  points.join(" ")
}
