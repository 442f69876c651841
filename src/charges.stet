// The bookkeeper types in charges, and mends any mistakes.
import calls { Edit }
import time
import server/backend { Staff, Tx, User }
import ./access
import ./charge { Charge, Details, Filed, Version }
import ./state { State }
import ./twins

export mutation add(_: Staff, edit db: State, edit tx: Tx, details: Details) -> Text {
  claim if succeeds {
    state.changes_only_charge(old db, db, result) and state.only_adds_fresh(old db, db)
  }

  claim if succeeds {
    db.saved(result) is some(added) and added.details == details and added.pasted_as is none
  }

  check_details(db, details, tx.now)
  id = tx.new_id()
  db.add(id, Charge(details))
  id
}

const max_pasted = 500

// The saved charge that stands for a pasted one. If that was skipped, this was already there.
// If it `is_corrected`, it no longer says what the line does.
pub data Outcome { id: Text, is_skipped: Bool, is_corrected: Bool }

// Adds all of these or none, apart from those that are skipped. Returns what became of each.
export mutation add_many(
  staff: Staff,
  edit db: State,
  edit tx: Tx,
  pasted: List<Details>,
  skips_known: Bool,
) -> List<Outcome> {
  // No pasted charge is lost.
  claim if succeeds {
    accounts_for(old db, db, pasted, result) and state.only_adds_fresh(old db, db)
  }

  claim if succeeds and not skips_known {
    every outcome in result { not outcome.is_skipped }
  }

  if pasted.size > max_pasted {
    fail calls.invalid("Paste up to {max_pasted} charges at a time.")
  }

  for details in pasted {
    check_details(db, details, tx.now) catch problem {
      fail calls.invalid("{details.merchant}, {details.date}: {problem.message}")
    }
  }

  known = if skips_known { access.on_same_days(db, User.of_staff(staff), pasted) } else { [] }
  places = twins.find(known, pasted)
  var outcomes = List<Outcome>()
  spec before = db
  for done, details in pasted {
    invariant state.only_adds_fresh(before, db)
    invariant accounts_for(before, db, pasted[..done], outcomes)
    invariant every i, outcome in outcomes {
      if outcome.is_skipped { places[i] is some(place) and known[place].id == outcome.id }
    }

    if places[done] is some(place) {
      Filed { id, charge } = known[place]
      prove identical(before.saved(id), some(charge))
      prove every outcome in outcomes { outcome.id != id }
      outcomes.push(Outcome { id, is_skipped: true, is_corrected: charge.details != details })
    } else {
      id = tx.new_id()
      spec so_far = db
      db.add(id, Charge { ..Charge(details), pasted_as: details })
      prove so_far.saved(id) is none and before.saved(id) is none
      prove every outcome in outcomes { outcome.id != id }
      prove every other: Text {
        other == id or identical(db.saved(other), so_far.saved(other))
      }

      outcomes.push(Outcome { id, is_skipped: false, is_corrected: false })
      prove every other: Text {
        identical(db.saved(other), before.saved(other))
          or any outcome in outcomes { outcome.id == other }
      }
    }
  }

  outcomes
}

export mutation correct(
  staff: Staff,
  edit db: State,
  edit tx: Tx,
  id: Text,
  change: Edit<Details>,
) -> Details {
  claim if succeeds {
    state.follows_rules(old db, db, access.bookkeeper(staff, tx))
  }

  claim if succeeds { state.keeps_answers_whole(old db, db) }
  claim if succeeds {
    state.changes_only_charge(old db, db, id) and db.saved(id)?.details == result
  }

  charge = access.find(db, User.of_staff(staff), id)
    else fail calls.not_found("That charge has been deleted.")
  if charge.answer is not none {
    fail calls.invalid("That charge has been explained. To correct it, first send its answer back.")
  }

  details = change.over(charge.details)
  check_details(db, details, tx.now)
  if details != charge.details {
    db.revise(access.bookkeeper(staff, tx), [Filed { id, charge: charge.corrected(details) }])
  }

  details
}

export mutation delete(staff: Staff, edit db: State, shown: Version) {
  claim if succeeds {
    access.is_as_shown(old db, shown) and db.saved(shown.id) is none
  }

  claim if succeeds { state.changes_only_charge(old db, db, shown.id) }

  _ = access.open_as_shown(db, User.of_staff(staff), shown)
  db.charges.remove(shown.id)
}

fn check_details(db: State, details: Details, now: Moment) {
  // It's already tomorrow in some places, which are up to 14 hours ahead of UTC.
  if details.date > time.date(now + 14h) {
    fail calls.invalid("That date hasn't come yet.", field: "date")
  }

  if details.date.year < 2000 { fail calls.invalid("Check the year.", field: "date") }

  if not db.people.has(details.cardholder_id) {
    fail calls.invalid("Choose whose card it was.", field: "cardholder_id")
  }
}

// Each pasted line has a saved charge to itself, which is just as the line was written, or was when
// it was pasted. The line is skipped if that was already there, and nothing else is added.
spec fn accounts_for(before: State, after: State, pasted: [Details], outcomes: [Outcome]) -> Bool {
  outcomes.size == pasted.size
    and outcomes.all_distinct(outcome => outcome.id)
    and (every i, outcome in outcomes {
      after.saved(outcome.id) is some(charge)
        and charge.stands_for(pasted[i])
        and outcome.is_corrected == (charge.details != pasted[i])
        and outcome.is_skipped == (before.saved(outcome.id) is not none)
        and if outcome.is_skipped {
          identical(before.saved(outcome.id), some(charge))
        } else {
          charge.details == pasted[i] and charge.pasted_as == pasted[i]
        }
    })
    and every id: Text {
      identical(after.saved(id), before.saved(id)) or any outcome in outcomes { outcome.id == id }
    }
}
