// Passing a question to someone else.
part of questions

// A bookkeeper may do this to anyone's question. Returns the receiver's name.
export mutation pass_on(
  user: User,
  edit db: State,
  edit tx: Tx,
  ticked: List<Version>,
  to_id: Text,
  note: Words,
) -> Text {
  claim if succeeds { state.follows_rules(old db, db, access.actor(user)) }
  claim if succeeds { state.keeps_answers_whole(old db, db) }
  claim if succeeds {
    state.changes_only_ticked(old db, db, ticked) and are_as_shown(old db, ticked)
  }

  // Each ticked charge goes to the receiver with the note, and is still open and otherwise as it
  // was.
  claim if succeeds {
    every version in ticked {
      (old db).saved(version.id) is some(was)
        and db.saved(version.id) is some(now)
        and is_passed(was, now, user.id, to_id, note, tx.now)
    }
  }

  // A pass is refused just when it's unfair.
  claim if (old db).is_valid() { succeeds == is_fair_pass(old db, user, ticked, to_id) }

  if ticked.is_empty() { fail calls.invalid("Tick at least one charge.") }
  passed = once_each(ticked).map(version => Filed {
    id: version.id,
    charge: hand_over(db, access.open_as_shown(db, user, version), to_id, user.id, note, tx.now),
  })

  prove every filed in passed {
    db.saved(filed.id) is some(was)
      and is_passed(was, filed.charge, user.id, to_id, note, tx.now)
      and handover.may_go(db, was, to_id)
  }

  prove every version in ticked {
    any filed in passed { filed.id == version.id }
  }

  db.revise(access.actor(user), passed)
  prove every filed in passed { db.answer_to(filed.id) is none }
  prove every id: Text {
    identical(db.saved(id), (old db).saved(id))
      or (db.answer_to(id) is none and (old db).answer_to(id) is none)
  }

  db.name_of(to_id)
}

// ## What the claims mean

spec fn is_passed(
  was: Charge,
  now: Charge,
  by_id: Text,
  to_id: Text,
  text: Words,
  at: Moment,
) -> Bool {
  now.asked_id == to_id
    and now.answer is none
    and now.details == was.details
    and now.notes
      == was.notes + [
        Note {
          author_id: by_id,
          reason: if was.asked_id == by_id { :passed } else { :moved },
          text,
          at,
        },
      ]
}

spec fn is_fair_pass(db: State, user: User, ticked: [Version], to_id: Text) -> Bool {
  not ticked.is_empty() and are_as_shown(db, ticked) and every version in ticked {
    db.saved(version.id) is some(charge)
      and (charge.asked_id == user.id or user.role >= Role.bookkeeper.rank())
      and handover.may_go(db, charge, to_id)
  }
}
