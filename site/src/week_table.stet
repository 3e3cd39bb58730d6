// The sums behind the chart.
import fields
import locale
import extra/data_table
import ../../share/units { Money }
import ../../src/forecast { Forecast, Week }
import ./format

// `gain` is how much more the week is worth than today.
data WeekRow { name: Text, week: Week, gain: Money, is_best: Bool }
WeekRow is fields.Fields

fn rows_of(forecast: Forecast) -> List<WeekRow> {
  var rows = List<WeekRow>()
  for position, week in forecast.weeks {
    rows.push(WeekRow {
      name: format.week_name(position, week.projection.week),
      week,
      gain: week.value - forecast.weeks[0].value,
      is_best: position == forecast.best,
    })
  }

  rows
}

pub view WeekTable(forecast: Forecast) {
  live columns = [
    data_table.column("name", "Harvest", sortable: false),
    data_table.column("week.grade", "Grade", sortable: false),
    data_table.column("week.projection.size", "Size", sortable: false),
    data_table.column("week.alive", "Alive", sortable: false),
    data_table.column("week.projection.kilos", "Weight", sortable: false),
    data_table.column("week.price", "Per kg", sortable: false),
    data_table.column("week.feed", "More feed", sortable: false),
    data_table.column("week.value", "After feed", sortable: false),
    data_table.column("gain", "Vs today", sortable: false),
  ]
  live table = data_table.table(rows_of(forecast), row => row.name, @columns)

  <data_table.Table table={@table} label="Week by week" class="week-table pin-first" cards={false}>
    view cell(row, field) {
      week = row.week
      match field {
        "name" => {
          <strong class.best-week={row.is_best}>{row.name}</strong>
          if week.edge is some(edge) {
            <div class="edge-mark warning">
              <div>"Close to the edge"</div><div>{format.at_edge(edge)}</div>
            </div>
          }
        }
        "week.grade" => "{week.grade}"
        "week.projection.size" => "{format.grams(week.projection.size)}"
        "week.alive" => "{locale.number(week.alive)}"
        "week.projection.kilos" => "{format.kilos(week.projection.kilos)}"
        "week.price" => "{format.money(week.price)}"
        "week.feed" => "{format.whole_money(week.feed)}"
        "week.value" => <strong>{format.whole_money(week.value)}</strong>
        else => <span class.success={row.gain > 0} class.danger={row.gain < 0}>
          {format.change(row.gain)}
        </span>
      }
    }
  </data_table.Table>
}
