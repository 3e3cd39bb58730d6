// The price list that's in force.
import fields
import locale
import extra/data_table
import ../../share/units { Money, Price, Weight }
import ../../src/account
import ../../src/prices { Prices }
import ./format
import ./layout { Shell }

view PricesScreen() at "/prices" in Shell {
  live me = await Server.account.me()
  live current = await Server.prices.current()

  <title>"Prices"</title>
  <header>
    <hgroup>
      <h1>"Prices"</h1>
      if @current is some(posted) {
        <p>
          "Posted {locale.date_time(posted.posted_at)}. Prices that are already confirmed don't change."
        </p>
      }
    </hgroup>
    if @me.is_buyer {
      <a class="button primary" href="/prices/edit">"Post new prices"</a>
    }
  </header>
  if @current is some(posted) {
    <PriceTable posted={posted}/>
  } else {
    <p class="empty">"The packing house hasn't posted its prices yet."</p>
  }
}

// `change` compares with what the last list paid for the smallest shrimp of this grade.
data GradeRow { name: Text, from: Weight, end: Weight?, price: Price, change: Money }
GradeRow is fields.Fields

fn largest_first(posted: Prices) -> List<GradeRow> {
  var rows = List<GradeRow>()
  for position, grade in reverse posted.ladder.grades {
    earlier = posted.previous?.grade_of(grade.from).price else grade.price
    rows.push(GradeRow {
      name: grade.name,
      from: grade.from,
      end: posted.ladder.end_of(position),
      price: grade.price,
      change: grade.price - earlier,
    })
  }

  rows
}

view PriceTable(posted: Prices) {
  live columns = [
    data_table.column("name", "Grade", sortable: false),
    data_table.column("from", "Size", sortable: false),
    data_table.column("price", "Per kg", sortable: false),
    data_table.column("change", "Change", sortable: false),
  ]
  live table = data_table.table(largest_first(posted), row => "{row.from}", @columns)

  <data_table.Table table={@table} label="Prices by grade" class="price-table" cards={false}>
    view cell(row, field) {
      match field {
        "name" => <strong>{row.name}</strong>
        "from" => "{size_range(row.from, row.end)}"
        "price" => <strong>{format.money(row.price)}</strong>
        else => <PriceChange change={row.change}/>
      }
    }
  </data_table.Table>
}

fn size_range(from: Weight, end: Weight?) -> Text {
  next = end else return "{format.grams(from)} and over"
  if from == 0 { return "Under {format.grams(next)}" }
  "{format.grams(from)} to {format.grams(next - 0.1)}"
}

view PriceChange(change: Money) {
  if change == 0 {
    <span class="muted">"No change"</span>
  } else if change > 0 {
    <span class="success">"Up {format.money(change)}"</span>
  } else {
    <span class="danger">"Down {format.money(change.abs())}"</span>
  }
}
