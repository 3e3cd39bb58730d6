// A statement, line by line.
import fields
import extra/data_table
import ../../share/grades { Ladder }
import ../../share/statement { Statement }
import ../../share/units { Money, Price }
import ./format

data Line { name: Text, kilos: Int, price: Price? = none, amount: Money? = none, position: Int }
Line is fields.Fields

fn lines_of(landed: Statement, confirmed: Ladder) -> List<Line> {
  var lines = List<Line>()
  for position, grade in confirmed.grades {
    (kilos, amount) = (landed.graded[position], landed.amount(confirmed, position))
    lines.push(Line { name: grade.name, kilos, price: grade.price, amount, position })
  }

  lines.push(Line { name: "Rejected", kilos: landed.rejected, position: lines.size })
  total = landed.total(confirmed)
  lines.push(Line {
    name: "In all",
    kilos: landed.delivered(),
    amount: total,
    position: lines.size,
  })

  lines
}

pub view StatementTable(landed: Statement, confirmed: Ladder) {
  live columns = [
    data_table.column("name", "Grade", sortable: false, cell_class: "wrap"),
    data_table.column("kilos", "Weight", sortable: false),
    data_table.column("price", "Per kg", sortable: false),
    data_table.column("amount", "Amount", sortable: false),
  ]
  live table = data_table.table(lines_of(landed, confirmed), line => "{line.position}", @columns)

  <div class="statement">
    <data_table.Table table={@table} label="Statement" cards={false}>
      view cell(line, field) {
        match field {
          "name" => "{line.name}"
          "kilos" => "{format.kilos(line.kilos)}"
          "price" => "{line.price.map(price => format.money(price)) else "–"}"
          else => "{line.amount.map(format.money) else "Unpaid"}"
        }
      }
    </data_table.Table>
    if landed.rejected > 0 { <p class="muted">"Rejected for: “{landed.reason}”"</p> }
  </div>
}
