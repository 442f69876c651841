// What becomes of an answer. An answer is never reworded, so its id says just what was read.
import calls
import unicode
import server/backend { Staff, Tx, User }
import ./access
import ./answer { Answer, Words }
import ./charge { Charge, Filed, Note, Reason }
import ./handover { hand_over }
import ./shown { Explanation }
import ./state { State }

const least_to_show = 5

// The user's own answers, newest first: all that can still be taken back, and the last few in any
// case.
export query mine(user: User, db: State) -> List<Explanation> {
  all = shown.explanations(db, access.explained_by(db, user)).reversed()
  var latest = List<Explanation>()
  for position, explanation in all {
    if position < least_to_show or not explanation.answer.is_booked { latest.push(explanation) }
  }

  latest
}

// The answers that aren't in the books yet, oldest first.
export query to_book(staff: Staff, db: State) -> List<Explanation> {
  shown.explanations(db, access.unbooked(db, User.of_staff(staff)))
}

export mutation set_booked(
  staff: Staff,
  edit db: State,
  edit tx: Tx,
  answer_id: Text,
  is_booked: Bool,
) {
  claim if succeeds {
    state.follows_rules(old db, db, access.bookkeeper(staff, tx))
  }

  user = User.of_staff(staff)
  marked = access.covered_by(db, answer_id).map(id => {
    (charge, answer) = access.explained(db, user, id)
    Filed { id, charge: Charge { ..charge, answer: Answer { ..answer, is_booked } } }
  })

  db.revise(access.bookkeeper(staff, tx), marked)
}

export mutation take_back(user: User, edit db: State, answer_id: Text) {
  claim if succeeds { state.follows_rules(old db, db, access.actor(user)) }

  open = access.covered_by(db, answer_id).map(id => {
    (charge, answer) = access.own_explained(db, user, id)
    Filed { id, charge: reopened(charge, answer) }
  })

  db.revise(access.actor(user), open)
}

// Opens an answer's charges again, for its writer or for someone else.
export mutation send_back(
  staff: Staff,
  edit db: State,
  edit tx: Tx,
  answer_id: Text,
  to_id: Text,
  note: Words,
) {
  claim if succeeds {
    state.follows_rules(old db, db, access.bookkeeper(staff, tx))
  }

  if unicode.trim(note).is_empty() {
    fail calls.invalid("Say what you'd like to know.", field: "note")
  }

  user = User.of_staff(staff)
  open = access.covered_by(db, answer_id).map(id => {
    (charge, answer) = access.explained(db, user, id)
    var next = reopened(charge, answer)
    if to_id == charge.asked_id {
      reason = Reason.asked_again(answer.text)
      next.notes.push(Note { author_id: tx.user_id, reason, text: note, at: tx.now })
    } else {
      next = hand_over(db, next, to_id, tx.user_id, note, tx.now)
    }

    Filed { id, charge: next }
  })

  db.revise(access.bookkeeper(staff, tx), open)
}

fn reopened(charge: Charge, answer: Answer) -> Charge {
  if answer.is_booked {
    fail calls.invalid("That answer has been booked, so it stays unless a bookkeeper undoes that.")
  }

  Charge { ..charge, answer: none }
}
