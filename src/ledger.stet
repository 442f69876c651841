// The bookkeeper's list of every charge, with what has become of each.
import fields
import server/backend { Staff, User }
import ./access
import ./answer { Kind }
import ./charge { Charge, Details, Filed, Version }
import ./merchant
import ./state { State }

pub type Status = open | explained | booked

// `asked` is whoever is being asked, or whoever answered.
pub data Entry {
  version: Version,
  details: Details,
  cardholder: Text,
  asked: Text,
  status: Status,
  kind: Kind?,
  explanation: Text,
  may_be_duplicate: Bool,
}

pub Entry is fields.Fields

const latest_count = 20

// The charges that were typed in last, newest first.
export query latest(staff: Staff, db: State) -> List<Entry> {
  user = User.of_staff(staff)
  access.latest(db, user, latest_count).map(filed => Entry(db, user, filed))
}

fn Entry.new(db: State, user: User, filed: Filed) -> Entry {
  charge = filed.charge
  Entry {
    version: filed.version(),
    details: charge.details,
    cardholder: db.name_of(charge.details.cardholder_id),
    asked: db.name_of(charge.asked_id),
    status: status_of(charge),
    kind: charge.answer?.kind,
    explanation: charge.answer?.text else "",
    may_be_duplicate: has_twin(db, user, filed),
  }
}

fn status_of(charge: Charge) -> Status {
  answer = charge.answer else return :open
  if answer.is_booked { :booked } else { :explained }
}

// Two fares on one day can cost the same, so a twin is only pointed out, and never refused.
fn has_twin(db: State, user: User, filed: Filed) -> Bool {
  details = filed.charge.details
  access.on_day(db, user, details.cardholder_id, details.date).any(other => {
    other.id != filed.id
      and other.charge.details.amount == details.amount
      and merchant.key(other.charge.details.merchant) == merchant.key(details.merchant)
  })
}
