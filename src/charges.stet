// The bookkeeper types in charges.
import calls
import time
import server/backend { Staff, Tx }
import ./charge { Charge, Details }
import ./state { State }

export mutation add(_: Staff, edit db: State, edit tx: Tx, details: Details) -> Text {
  check_details(db, details, tx.now)
  id = tx.new_id()
  db.add(id, Charge(details))
  id
}

fn check_details(db: State, details: Details, now: Moment) {
  // It's already tomorrow in some places, which are up to 14 hours ahead of UTC.
  if details.date > time.date(now + 14h) {
    fail calls.invalid("That date hasn't come yet.", field: "date")
  }

  if details.date.year < 2000 { fail calls.invalid("Check the year.", field: "date") }

  if not db.people.has(details.cardholder_id) {
    fail calls.invalid("Choose whose card it was.", field: "cardholder_id")
  }
}
