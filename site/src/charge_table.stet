// The bookkeeper's tables of charges.
import locale
import extra/data_table
import ../../src/ledger { Entry }
import ./charge_actions { ChargeActions }
import ./earlier_answers { EarlierAnswers }
import ./figures { dollars }
import ./kinds { KindBadge }

pub view LatestCharges(entries: List<Entry>) {
  live columns = [
    data_table.column("details.merchant", "Merchant", sortable: false, cell_class: "wrap"),
    data_table.column("details.date", "Date", sortable: false),
    data_table.column("cardholder", "Cardholder", sortable: false),
    data_table.column("status", "Status", sortable: false),
    data_table.column(
      "details.amount",
      "Amount",
      sortable: false,
      numeric: true,
      cell_class: "card-top",
    ),
    data_table.actions_column("Changes"),
  ]

  live table = data_table.table(entries, entry => entry.version.id, @columns)

  <data_table.Table table={@table} label="Last added" empty="Charges appear here as you add them.">
    view cell(entry, field) { <ChargeCell entry={entry} field={field}/> }
  </data_table.Table>
}

pub view ChargeCell(entry: Entry, field: Text) {
  match field {
    "details.merchant" => {
      <span class="merchant">{entry.details.merchant}</span>
      if entry.named_merchant is some(name) { " " <span class="badge named">{name}</span> }
      if entry.may_be_duplicate { " " <span class="badge warning">"Duplicate?"</span> }
    }
    "details.date" => "{locale.date(entry.details.date)}"
    "details.amount" => <span class="amount">{dollars(entry.details.amount)}</span>
    "cardholder" => "{entry.cardholder}"
    "explanation" => {
      if entry.kind is some(kind) and kind is not :business { <KindBadge kind={kind}/> " " }
      if not entry.explanation.is_empty() { <span class="words">{entry.explanation}</span> }
      <EarlierAnswers answers={entry.earlier}/>
    }
    "actions" => <ChargeActions entry={entry}/>
    else => <Status entry={entry}/>
  }
}

view Status(entry: Entry) {
  match entry.status {
    :open => <span class="status warning">"Asking {entry.asked}"</span>
    :explained => <span class="status success">"Answered by {entry.asked}"</span>
    :booked => <span class="status">"Booked"</span>
  }
}
