// Every charge there has been, to search, sort and download.
import icons { Icon }
import extra/data_table { DataTable, FilterOption, Query }
import ../../src/directory { Name }
import ../../src/ledger
import ./charge_table { ChargeCell }
import ./figures { charge_count, dollars }
import ./shell { Shell }

view LedgerScreen(
  edit search: Text = "",
  edit filter: Text = "",
  edit sort: Text = "",
  edit page: Int = 1,
  edit page_size: Int = 25,
) at "/charges" in Shell {
  live everyone = await Server.directory.everyone()
  live found = await Server.ledger.search(Query {
    search: @search,
    filter: @filter,
    sort: @sort,
    page: @page,
    page_size: @page_size,
  })

  live query = Query {
    search: @search,
    filter: @filter,
    sort: @sort,
    page: @page,
    page_size: @page_size,
  }

  live columns = columns_for(@everyone)
  live table = data_table.table(
    @found.page.rows,
    entry => entry.version.id,
    @columns,
    @query,
    default_sort: "-details.date",
    server_total: @found.page.total,
    is_loading: @found.page.query != @query,
    on.query: (@search, @filter, @sort, @page, @page_size) = value.parts(),
  )

  <title>"All charges"</title>
  <main class="flow">
    <header>
      <hgroup>
        <h1>"All charges"</h1>
        <p>
          "{charge_count(@found.page.total)}, {dollars(@found.total)}"
          if @found.page.query.is_filtered() { " found" } else { " in all" }
        </p>
      </hgroup>
      <a class="button" href="/charges.csv" download>
        <Icon name={icons.download}/>"Download all as CSV"
      </a>
    </header>
    <DataTable table={@table} label="Charges" empty="No charges have been added yet.">
      view cell(entry, field) { <ChargeCell entry={entry} field={field}/> }
    </DataTable>
  </main>
}

fn columns_for(everyone: [Name]) -> List<data_table.Column> {
  cardholders = everyone.map(person => FilterOption { value: person.id, label: person.name })
  statuses = [
    FilterOption { value: "open", label: "Open" },
    FilterOption { value: "explained", label: "Answered, to book" },
    FilterOption { value: "booked", label: "Booked" },
  ]

  [
    data_table.column("details.merchant", "Merchant", cell_class: "wrap"),
    data_table.column("details.date", "Date"),
    data_table.column("cardholder", "Cardholder", options: cardholders),
    data_table.column("status", "Status", options: statuses),
    data_table.column("explanation", "Answer", sortable: false, cell_class: "wrap"),
    data_table.column("details.amount", "Amount", numeric: true, cell_class: "card-top"),
    data_table.actions_column("Changes"),
  ]
}
