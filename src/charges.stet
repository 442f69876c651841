// The bookkeeper types in charges, and mends any mistakes.
import calls { Edit }
import time
import server/backend { Staff, Tx, User }
import ./access
import ./charge { Charge, Details, Version }
import ./state { State }

export mutation add(_: Staff, edit db: State, edit tx: Tx, details: Details) -> Text {
  check_details(db, details, tx.now)
  id = tx.new_id()
  db.add(id, Charge(details))
  id
}

export mutation correct(
  staff: Staff,
  edit db: State,
  edit tx: Tx,
  id: Text,
  change: Edit<Details>,
) -> Details {
  charge = access.find(db, User.of_staff(staff), id)
    else fail calls.not_found("That charge has been deleted.")
  if charge.answer is not none {
    fail calls.invalid("That charge has been explained. To correct it, first send its answer back.")
  }

  details = change.over(charge.details)
  check_details(db, details, tx.now)
  if details != charge.details { db.revise(id, charge.corrected(details)) }
  details
}

export mutation delete(staff: Staff, edit db: State, shown: Version) {
  _ = access.open_as_shown(db, User.of_staff(staff), shown)
  db.charges.remove(shown.id)
}

fn check_details(db: State, details: Details, now: Moment) {
  // It's already tomorrow in some places, which are up to 14 hours ahead of UTC.
  if details.date > time.date(now + 14h) {
    fail calls.invalid("That date hasn't come yet.", field: "date")
  }

  if details.date.year < 2000 { fail calls.invalid("Check the year.", field: "date") }

  if not db.people.has(details.cardholder_id) {
    fail calls.invalid("Choose whose card it was.", field: "cardholder_id")
  }
}
