// The price list that's in force.
import fields
import locale
import extra/data_table
import ../../share/units { heaviest, Money, Price, Weight }
import ../../src/account
import ../../src/prices { Prices }
import ./format
import ./layout { Shell }

view PricesScreen() at "/prices" in Shell {
  live me = await Server.account.me()
  live current = await Server.prices.current()

  <title>"Prices"</title>
  <header>
    <hgroup>
      <h1>"Prices"</h1>
      if @current is some(posted) {
        <p>
          "Posted {locale.date_time(posted.posted_at)}. Prices that are already confirmed don't change."
        </p>
      }
    </hgroup>
    if @me.is_buyer {
      <a class="button primary" href="/prices/edit">"Post new prices"</a>
    }
  </header>
  if @current is some(posted) {
    <PriceTable posted={posted}/>
  } else {
    <p class="empty">"The packing house hasn't posted its prices yet."</p>
  }
}

// How much more a grade's sizes fetch than by the last list. They differ if a boundary has moved.
data Change { least: Money, most: Money }

data GradeRow { name: Text, from: Weight, end: Weight?, price: Price, change: Change }
GradeRow is fields.Fields

fn largest_first(posted: Prices) -> List<GradeRow> {
  earlier = posted.previous else posted.ladder
  var rows = List<GradeRow>()
  for position, grade in reverse posted.ladder.grades {
    end = posted.ladder.end_of(position)
    largest: Weight = if end is some(next) { next - 0.1 } else { heaviest }
    rows.push(GradeRow {
      name: grade.name,
      from: grade.from,
      end,
      price: grade.price,
      change: Change {
        least: grade.price - earlier.grade_of(largest).price,
        most: grade.price - earlier.grade_of(grade.from).price,
      },
    })
  }

  rows
}

view PriceTable(posted: Prices) {
  live columns = [
    data_table.column("name", "Grade", sortable: false),
    data_table.column("from", "Size", sortable: false),
    data_table.column("price", "Per kg", sortable: false),
    data_table.column("change.most", "Change", sortable: false),
  ]
  live table = data_table.table(largest_first(posted), row => "{row.from}", @columns)

  <data_table.Table table={@table} label="Prices by grade" class="price-table" cards={false}>
    view cell(row, field) {
      match field {
        "name" => <strong>{row.name}</strong>
        "from" => "{format.size_range(row.from, row.end)}"
        "price" => <strong>{format.money(row.price)}</strong>
        else => <PriceChange change={row.change}/>
      }
    }
  </data_table.Table>
}

view PriceChange(change: Change) {
  if change.least != change.most {
    <span class="varies">"From {signed(change.least)} to {signed(change.most)}, by size"</span>
  } else if change.most == 0 {
    <span class="muted">"No change"</span>
  } else if change.most > 0 {
    <span class="success">"Up {format.money(change.most)}"</span>
  } else {
    <span class="danger">"Down {format.money(change.most.abs())}"</span>
  }
}

fn signed(amount: Money) -> Text {
  sign = if amount > 0 { "+" } else if amount < 0 { "−" } else { "" }
  "{sign}{format.money(amount.abs())}"
}
