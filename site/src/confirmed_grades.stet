// The grades that a harvest is paid by.
import fields
import extra/data_table
import ../../share/grades { Ladder }
import ../../share/units { Price }
import ./format

data GradeRow { name: Text, sizes: Text, price: Price }
GradeRow is fields.Fields

fn rows_of(ladder: Ladder) -> List<GradeRow> {
  List.filled_by(ladder.grades.size, position => {
    grade = ladder.grades[position]
    sizes = format.size_range(grade.from, ladder.end_of(position))
    GradeRow { name: grade.name, sizes, price: grade.price }
  })
}

pub view ConfirmedGrades(ladder: Ladder) {
  live columns = [
    data_table.column("name", "Grade", sortable: false, cell_class: "wrap"),
    data_table.column("sizes", "Size", sortable: false, cell_class: "wrap"),
    data_table.column("price", "Per kg", sortable: false),
  ]
  live table = data_table.table(rows_of(ladder), row => row.name, @columns)

  <div class="card stack">
    <h2>"Confirmed prices"</h2>
    <data_table.Table
      table={@table}
      label="Confirmed prices"
      class="confirmed-grades"
      cards={false}
    >
      view cell(row, field) {
        match field {
          "name" => <strong>{row.name}</strong>
          "sizes" => "{row.sizes}"
          else => "{format.money(row.price)}"
        }
      }
    </data_table.Table>
  </div>
}
