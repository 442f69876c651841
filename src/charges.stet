// The bookkeeper types in charges, and mends any mistakes.
import calls { Edit }
import time
import server/backend { Staff, Tx, User }
import ./access
import ./charge { Charge, Details, Filed, Version }
import ./state { State }

export mutation add(_: Staff, edit db: State, edit tx: Tx, details: Details) -> Text {
  claim if succeeds {
    leaves_others(old db, db, result) and state.only_adds_fresh(old db, db)
  }

  claim if succeeds { db.saved(result)?.details == details }

  check_details(db, details, tx.now)
  id = tx.new_id()
  db.add(id, Charge(details))
  id
}

const max_pasted = 500

// Adds all of these or none, apart from those that are skipped. Returns how many were added.
export mutation add_many(
  staff: Staff,
  edit db: State,
  edit tx: Tx,
  pasted: List<Details>,
  skips_known: Bool,
) -> Int {
  // No pasted charge is lost.
  claim if succeeds { every details in pasted { db.has_charge(details) } }

  if pasted.size > max_pasted {
    fail calls.invalid("Paste up to {max_pasted} charges at a time.")
  }

  for details in pasted {
    check_details(db, details, tx.now) catch problem {
      fail calls.invalid("{details.merchant}, {details.date}: {problem.message}")
    }
  }

  fresh = if skips_known { not_yet_saved(db, User.of_staff(staff), pasted) } else { copy pasted }
  spec before = db
  for details in fresh {
    invariant state.only_adds_fresh(before, db)

    db.add(tx.new_id(), Charge(details))
  }

  fresh.size
}

// Each saved charge accounts for only one pasted one, so a second fare on the same day is kept.
fn not_yet_saved(db: State, user: User, pasted: [Details]) -> List<Details> {
  var unmatched = access.count_alike(db, user, pasted), fresh = List<Details>()
  for details in pasted {
    edit saved = unmatched.get_or_insert(details.likeness(), 0)
    if saved > 0 { saved -= 1 } else { fresh.push(details) }
  }

  fresh
}

export mutation correct(
  staff: Staff,
  edit db: State,
  edit tx: Tx,
  id: Text,
  change: Edit<Details>,
) -> Details {
  claim if succeeds {
    state.follows_rules(old db, db, access.bookkeeper(staff, tx))
  }

  claim if succeeds { state.keeps_answers_whole(old db, db) }
  claim if succeeds {
    leaves_others(old db, db, id) and db.saved(id)?.details == result
  }

  charge = access.find(db, User.of_staff(staff), id)
    else fail calls.not_found("That charge has been deleted.")
  if charge.answer is not none {
    fail calls.invalid("That charge has been explained. To correct it, first send its answer back.")
  }

  details = change.over(charge.details)
  check_details(db, details, tx.now)
  if details != charge.details {
    db.revise(access.bookkeeper(staff, tx), [Filed { id, charge: charge.corrected(details) }])
  }

  details
}

export mutation delete(staff: Staff, edit db: State, shown: Version) {
  claim if succeeds {
    access.is_as_shown(old db, shown) and db.saved(shown.id) is none
  }

  claim if succeeds { leaves_others(old db, db, shown.id) }

  _ = access.open_as_shown(db, User.of_staff(staff), shown)
  db.charges.remove(shown.id)
}

fn check_details(db: State, details: Details, now: Moment) {
  // It's already tomorrow in some places, which are up to 14 hours ahead of UTC.
  if details.date > time.date(now + 14h) {
    fail calls.invalid("That date hasn't come yet.", field: "date")
  }

  if details.date.year < 2000 { fail calls.invalid("Check the year.", field: "date") }

  if not db.people.has(details.cardholder_id) {
    fail calls.invalid("Choose whose card it was.", field: "cardholder_id")
  }
}

spec fn leaves_others(before: State, after: State, id: Text) -> Bool {
  every other: Text {
    other == id or identical(after.charges.row(other), before.charges.row(other))
  }
}
