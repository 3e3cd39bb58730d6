// The list of requests: every farm's for a buyer, and their own for a farmer.
import fields
import locale
import time
import extra/data_table { Query, ServerPage }
import widgets/tabs
import ../../share/shelf { max_sorts, Shelf }
import ../../share/units { Money }
import ../../src/account
import ../../src/harvests { Harvest }
import ../../src/prices
import ../../src/request { Status }
import ./format
import ./intake_chart { IntakeChart }
import ./layout { Shell }
import ./status { StatusBadge }

view HarvestsScreen(
  edit shelf: Shelf = :open,
  edit search: Text = "",
  edit sort: Text = "",
  edit page: Int = 1,
  edit page_size: Int = 25,
) at "/harvests" in Shell {
  live me = await Server.account.me()
  live posted = await Server.prices.current()
  live query = Query { search: @search, sort: @sort, page: @page, page_size: @page_size }
  live listed = await Server.harvests.list(@shelf, Query {
    search: @search,
    sort: @sort,
    page: @page,
    page_size: @page_size,
  })

  fn show(next: Query) {
    (@search, @sort, @page, @page_size) = (next.search, next.sort, next.page, next.page_size)
  }

  <title>"Harvests"</title>
  <header>
    <hgroup>
      <h1>"Harvests"</h1>
      <p>
        if @me.is_buyer {
          "What the farms have offered. Open a request to answer it."
        } else {
          "What you've requested. To request a harvest, open one of your ponds."
        }
      </p>
    </hgroup>
  </header>
  if @me.is_buyer and @posted is none {
    <p class="alert warning">
      <span>
        "Farms can't see a forecast or request a harvest until you "
        <a href="/prices/edit">"post your prices"</a> "."
      </span>
    </p>
  } else if @me.is_buyer {
    <IntakeChart/>
  }
  <tabs.Tabs
    id="shelves"
    aria-label="Harvests"
    items={Shelf.all}
    selected={@shelf}
    on.select={
      @shelf = value
      show(Query {})
    }
  >
    view label(tab) {
      if tab is :open { "Open" } else { "Closed" }
    }
  </tabs.Tabs>
  <tabs.Panel id="shelves">
    <HarvestTable
      key={@shelf}
      listed={@listed}
      shelf={@shelf}
      query={@query}
      shows_farm={@me.is_buyer}
      on.query={show(value)}
    />
  </tabs.Panel>
}

data HarvestRow {
  id: Text,
  farm: Text,
  pond: Text,
  week: time.Date,
  grade: Text,
  kilos: Int,
  price: Money?,
  is_average: Bool,
  total: Money?,
  status: Status,
}

HarvestRow is fields.Fields

fn row_of(harvest: Harvest) -> HarvestRow {
  HarvestRow {
    id: harvest.standing.id,
    farm: harvest.farm,
    pond: harvest.terms.pond_name,
    week: harvest.terms.projection.week,
    grade: harvest.grade,
    kilos: harvest.kilos,
    price: harvest.price,
    is_average: harvest.standing.statement is not none,
    total: harvest.total,
    status: harvest.standing.status,
  }
}

view HarvestTable(
  listed: ServerPage<Harvest>,
  shelf: Shelf,
  query: Query,
  shows_farm: Bool,
  on.query: Query,
) {
  live columns = [
    data_table.column("farm", "Farm"),
    data_table.column("pond", "Pond"),
    data_table.column("week", "Week of"),
    data_table.column("grade", "Grade"),
    data_table.column("kilos", "Weight"),
    data_table.column("price", "Price per kg"),
    data_table.column("total", "Total", cell_class: "wide-only"),
    data_table.column("status", "Status", cell_class: "card-top"),
  ].filter(column => shows_farm or column.field != "farm")
  live table = data_table.table(
    listed.rows.map(row_of),
    row => row.id,
    @columns,
    query,
    default_sort: shelf.default_sort,
    server_total: listed.total,
    is_loading: listed.query != query,
    server_sorts: max_sorts,
    on.query: on.query(value),
  )

  <div class="stack">
    if listed.total > 8 or not listed.query.search.is_empty() {
      <data_table.Search table={@table}/>
    }
    <data_table.Table table={@table} label="Harvests" empty="There are no {shelf.name} requests.">
      view cell(row, field) { <Cell row={row} field={field}/> }
    </data_table.Table>
    if @table.page_count > 1 { <data_table.Footer table={@table}/> }
  </div>
}

view Cell(row: HarvestRow, field: Str) {
  match field {
    "farm" => <strong>{row.farm}</strong>
    "pond" => <a class="row-link" href="/harvests/{row.id}">{row.pond}</a>
    "week" => "{locale.date(row.week)}"
    "grade" => "{row.grade}"
    "kilos" => "{format.kilos(row.kilos)}"
    "price" => {
      "{row.price.map(format.money) else "–"}"
      if row.is_average { <small class="muted">" average"</small> }
    }
    "total" => "{row.total.map(format.money) else "–"}"
    else => <StatusBadge status={row.status}/>
  }
}
