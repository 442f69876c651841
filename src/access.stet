// Who may see which charges. Queries and mutations get their rows from these functions.
import calls
import time
import server/backend { Staff, Tx, User }
import server/private_rows { Private }
import ./answer { Answer }
import ./charge { Charge, Details, Filed, Likeness, Version }
import ./roles { Role }
import ./rules { Actor }
import ./state { State }

// A bookkeeper may look inside every charge, and anyone else only those that they're asked about.
pub fn look_inside(user: User, stored: Private<Charge>) -> Charge? {
  claim (result is not none) == (stored.owner == user.id or user.role >= Role.bookkeeper.rank())

  reader_id = if is_bookkeeper(user) { stored.owner } else { user.id }
  stored.read(private_rows.read_as(reader_id))
}

pub fn is_bookkeeper(user: User) -> Bool { user.role >= Role.bookkeeper.rank() }

pub fn actor(user: User) -> Actor { Actor { id: user.id, is_bookkeeper: is_bookkeeper(user) } }

// A proof can tie `tx.user_id` to the caller, as it can't `staff.id`.
pub fn bookkeeper(_: Staff, tx: Tx) -> Actor { Actor { id: tx.user_id, is_bookkeeper: true } }

// The open charges that the user is being asked about, oldest first.
pub fn asked_of(db: State, user: User) -> List<Filed> {
  claim db.are_saved(result)
  claim every filed in result { db.waits_on(filed.id) == user.id }
  claim if db.is_valid() {
    every id: Text {
      if db.waits_on(id) == user.id { lists(result, id) }
    }
  }

  ids = db.charges.all_with_key(it => it.open, user.id).keys()
  prove every id in ids { db.waits_on(id) == user.id }
  prove every id: Text {
    if db.waits_on(id) == user.id { ids.has(id) }
  }

  oldest_first(visible(db, user, ids))
}

pub fn all(db: State, user: User) -> List<Filed> {
  oldest_first(visible(db, user, db.charges.all().keys()))
}

pub fn all_open(db: State, user: User) -> List<Filed> {
  claim db.are_saved(result)
  claim every filed in result { db.waits_on(filed.id) is not none }
  claim if db.is_valid() and user.role >= Role.bookkeeper.rank() {
    every id: Text {
      if db.waits_on(id) is not none { lists(result, id) }
    }
  }

  // A walk in an index's order may give a row more than once, for all that a proof knows.
  ids = Set.of(db.charges.all_by(it => it.open).keys()).into_list()
  prove every id in ids { db.waits_on(id) is not none }
  prove every id: Text {
    if db.waits_on(id) is not none { ids.has(id) }
  }

  prove ids.all_distinct(id => id)
  oldest_first(visible(db, user, ids))
}

pub fn explained_by(db: State, user: User) -> List<Filed> {
  claim db.are_saved(result)
  claim every filed in result { filed.charge.asked_id == user.id }

  ids = db.charges.all_with_key(it => it.writer, user.id).keys()
  prove every id in ids { db.saved(id)?.asked_id == user.id }
  oldest_first(visible(db, user, ids))
}

pub fn unbooked(db: State, user: User) -> List<Filed> {
  oldest_first(visible(db, user, db.charges.all_by(it => it.unbooked).keys()))
}

// The last charges to be added, newest first.
pub fn latest(db: State, user: User, count: Size) -> List<Filed> {
  visible(db, user, db.charges.all().reversed().limit(count).keys())
}

// The saved charges that are on the cards and days that these have, or were pasted there.
pub fn on_same_days(db: State, user: User, wanted: [Details]) -> List<Filed> {
  claim db.are_saved(result)

  ids = days_of(wanted).flat_map(day => {
    db.charges.all_with_key(it => it.day, day).keys()
      + db.charges.all_with_key(it => it.pasted_day, day).keys()
  })

  visible(db, user, Set.of(ids).into_list())
}

// Counts the saved charges that have each likeness, on the cards and days that these have.
pub fn count_alike(db: State, user: User, wanted: [Details]) -> Map<Likeness, Int> {
  var counts = Map<Likeness, Int>()
  for day in days_of(wanted) {
    for filed in visible(db, user, db.charges.all_with_key(it => it.day, day).keys()) {
      counts.get_or_insert(filed.charge.details.likeness(), 0) += 1
    }
  }

  counts
}

fn days_of(charges: [Details]) -> List<(Text, time.Date)> {
  Set.of(charges.map(details => (copy details.cardholder_id, details.date))).into_list()
}

// Whether a charge is still open, and still the revision that was shown.
pub spec fn is_as_shown(db: State, shown: Version) -> Bool {
  db.saved(shown.id) is some(charge) and charge.revision == shown.revision and charge.answer is none
}

// Returns a charge if the user may see it, and it's still open and just as they were shown it.
pub fn open_as_shown(db: State, user: User, shown: Version) -> Charge {
  claim if succeeds {
    identical(db.saved(shown.id), some(result))
      and is_as_shown(db, shown)
      and (result.asked_id == user.id or is_bookkeeper(user))
  }

  claim if db.is_valid()
      and is_as_shown(db, shown)
      and (db.saved(shown.id)?.asked_id == user.id or is_bookkeeper(user)) {
    succeeds
  }

  if find(db, user, shown.id) is some(charge)
      and charge.revision == shown.revision
      and charge.answer is none {
    return charge
  }

  // A stranger is told the same as someone whose screen is behind, and so learns nothing.
  fail calls.not_found(
    "A charge has changed or moved on since you saw it, so nothing was saved. Please look again."
  )
}

// The same, for something that even a bookkeeper may only do to their own questions.
pub fn own_as_shown(db: State, user: User, shown: Version) -> Charge {
  claim if succeeds {
    identical(db.saved(shown.id), some(result))
      and is_as_shown(db, shown)
      and result.asked_id == user.id
  }

  claim if db.is_valid() and is_as_shown(db, shown) and db.saved(shown.id)?.asked_id == user.id {
    succeeds
  }

  charge = open_as_shown(db, user, shown)
  if charge.asked_id != user.id { fail calls.forbidden("That question is for someone else.") }
  charge
}

// The ids of the charges that an answer covers. To look inside them, use `explained`.
pub fn covered_by(db: State, answer_id: Text) -> List<Text> {
  claim succeeds == any id: Text { db.covers(answer_id, id) }
  claim if succeeds {
    every id in result { db.covers(answer_id, id) }
  }

  claim if succeeds {
    every id: Text {
      if db.covers(answer_id, id) { result.has(id) }
    }
  }

  ids = db.charges.all_with_key(it => it.answer, answer_id).keys()
  if ids.is_empty() { fail answer_is_gone() }
  ids
}

pub fn explained(db: State, user: User, id: Text) -> (Charge, Answer) {
  claim if succeeds {
    identical(db.saved(id), some(result.0))
      and identical(result.0.answer, some(result.1))
      and (result.0.asked_id == user.id or is_bookkeeper(user))
  }

  claim if db.is_valid()
      and db.answer_to(id) is not none
      and (db.saved(id)?.asked_id == user.id or is_bookkeeper(user)) {
    succeeds
  }

  charge = find(db, user, id) else fail answer_is_gone()
  (charge, charge.answer else fail answer_is_gone())
}

// The same, for something that even a bookkeeper may only do to their own answers.
pub fn own_explained(db: State, user: User, id: Text) -> (Charge, Answer) {
  claim if succeeds {
    identical(db.saved(id), some(result.0))
      and identical(result.0.answer, some(result.1))
      and result.0.asked_id == user.id
  }

  claim if db.is_valid() and db.answer_to(id) is not none and db.saved(id)?.asked_id == user.id {
    succeeds
  }

  (charge, answer) = explained(db, user, id)
  if charge.asked_id != user.id { fail calls.forbidden("That's someone else's answer.") }
  (charge, answer)
}

fn answer_is_gone() -> calls.CallError {
  calls.not_found("That answer has been taken back or sent back, so its charges are open again.")
}

pub fn find(db: State, user: User, id: Text) -> Charge? {
  claim if result is some(found) {
    identical(db.saved(id), some(found)) and (found.asked_id == user.id or is_bookkeeper(user))
  }

  claim if db.is_valid()
      and db.saved(id) is some(saved)
      and (saved.asked_id == user.id or is_bookkeeper(user)) {
    result is not none
  }

  stored = try db.charges.get(id)
  charge = try look_inside(user, stored)
  if charge.asked_id != stored.owner { panic("State.invariants keeps these the same") }
  charge
}

// Returns those of these charges that the user may see.
fn visible(db: State, user: User, ids: [Text]) -> List<Filed> {
  claim if ids.all_distinct(id => id) { db.are_saved(result) }
  claim every filed in result { ids.has(filed.id) }
  claim if db.is_valid() {
    every id in ids {
      if db.saved(id) is some(saved) and (saved.asked_id == user.id or is_bookkeeper(user)) {
        lists(result, id)
      }
    }
  }

  ids.filter_map(id => some(Filed { id, charge: try find(db, user, id) }))
}

pub spec fn lists(charges: [Filed], id: Text) -> Bool {
  any filed in charges { filed.id == id }
}

fn oldest_first(charges: [Filed]) -> List<Filed> {
  claim is_permutation(result, charges)

  charges.sorted_by(filed => (filed.charge.details.date, filed.id[..]))
}
