// The bookkeeper's list of every charge, with what has become of each.
import fields
import text_search
import extra/data_table { Query, ServerPage }
import extra/text_order
import server/backend { Staff, User }
import ../share/money { Money }
import ./access
import ./answer { Kind }
import ./charge { Charge, Details, Filed, Version }
import ./earlier { Earlier }
import ./state { State }

pub type Status = open | explained | booked

// `asked` is whoever is being asked, or whoever answered.
pub data Entry {
  version: Version,
  details: Details,
  named_merchant: Text?,
  cardholder: Text,
  asked_id: Text,
  asked: Text,
  passed_by: List<Text>,
  status: Status,
  answer_id: Text?,
  kind: Kind?,
  explanation: Text,
  earlier: List<Earlier>,
  may_be_duplicate: Bool,  // Two fares can cost the same, so this is only pointed out.
}

pub Entry is fields.Fields

const latest_count = 20

// The charges that were typed in last, newest first.
export query latest(staff: Staff, db: State) -> List<Entry> {
  entries_for(db, staff, access.latest(db, User.of_staff(staff), latest_count))
}

// `total` is for all the charges that match, on every page.
pub data Found { page: ServerPage<Entry>, total: Money }

export query search(staff: Staff, db: State, query: Query) -> Found {
  words = query.search_words()
  (statuses, cardholders) = (query.filter_values("status"), query.filter_values("cardholder"))
  var found = entries(db, staff)
  found.retain(entry => statuses.is_empty() or statuses.has(entry.status.name))
  found.retain(entry => cardholders.is_empty() or cardholders.has(entry.details.cardholder_id))
  found.retain(entry => words.all(word => text_search.contains(searchable(entry), word)))
  sort(edit found, query.order("-details.date"))
  Found { page: query.page_of(found), total: found.sum(entry => entry.details.amount) }
}

// Gives the oldest first.
pub fn entries(db: State, staff: Staff) -> List<Entry> {
  entries_for(db, staff, access.all(db, User.of_staff(staff)))
}

fn entries_for(db: State, staff: Staff, charges: [Filed]) -> List<Entry> {
  user = User.of_staff(staff)
  counts = access.count_alike(db, user, charges.map(filed => copy filed.charge.details))
  catalog = db.catalog()
  charges.map(filed => {
    likeness = filed.charge.details.likeness()
    alike = counts.get(likeness) else panic("a charge is like itself")
    named_merchant = catalog.owner_of(likeness.letters).map(id => db.merchant_name(id))
    Entry(db, staff, filed, named_merchant, alike > 1)
  })
}

fn searchable(entry: Entry) -> Text {
  amount = entry.details.amount
  merchant = "{entry.details.merchant} {entry.named_merchant else ""}"
  "{merchant} {amount} {"{amount}".with_commas()} {entry.cardholder} {entry.asked} {entry.explanation}"
}

fn sort(edit found: List<Entry>, order: data_table.Sort) {
  match order.field {
    "details.merchant" => text_order.sort_by(edit found, entry => entry.details.merchant)
    "details.amount" => found.sort_by(entry => entry.details.amount.units)
    "cardholder" => text_order.sort_by(edit found, entry => entry.cardholder)
    "status" => found.sort_by(entry => Int(entry.status))
    else => {}  // They're already in order of date.
  }

  if order.is_descending { found.reverse() }
}

fn Entry.new(
  db: State,
  staff: Staff,
  filed: Filed,
  named_merchant: Text?,
  may_be_duplicate: Bool,
) -> Entry {
  charge = filed.charge
  Entry {
    version: filed.version(),
    details: charge.details,
    named_merchant,
    cardholder: db.name_of(charge.details.cardholder_id),
    asked_id: charge.asked_id,
    asked: db.name_of(charge.asked_id),
    passed_by: charge.passed_by,
    status: status_of(charge),
    answer_id: charge.answer?.id,
    kind: charge.answer?.kind,
    explanation: charge.answer?.text else "",
    earlier: earlier.answers_to(staff, db, [filed]),
    may_be_duplicate,
  }
}

fn status_of(charge: Charge) -> Status {
  answer = charge.answer else return :open
  if answer.is_booked { :booked } else { :explained }
}
