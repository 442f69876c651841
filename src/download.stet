// Every charge as a spreadsheet, to take to the accounting program.
import csv
import server/backend { Request, Staff }
import server/http
import server/sheets
import ./answer { Kind }
import ./ledger { Entry }
import ./state { database }

const headings: List<Text> = [
  "Date", "Merchant", "Amount", "Cardholder", "Status", "Asked of", "Kind", "Answer",
  "Named merchant",
]

pub fn all_charges(staff: Staff, request: Request) -> http.Response {
  database.read(request, db => {
    // A Writer for people keeps a spreadsheet from running an answer as a formula.
    var sheet = csv.Writer.for_people(',')
    sheet.write_row(headings)
    for entry in ledger.entries(db, staff) { sheet.write_row(cells(entry)) }
    sheets.download("charges.csv", sheet)
  })
}

fn cells(entry: Entry) -> List<Text> {
  [
    "{entry.details.date}",
    entry.details.merchant,
    "{entry.details.amount}",
    entry.cardholder,
    entry.status.name,
    entry.asked,
    describe(entry.kind),
    entry.explanation,
    entry.named_merchant else "",
  ]
}

table describe(kind: Kind?) -> Str {
  none            => ""
  some(:business) => "for work"
  some(:personal) => "personal"
  some(:unknown)  => "not recognized"
}
