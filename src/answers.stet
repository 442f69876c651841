// What becomes of an answer. An answer is never reworded, so its id says just what was read.
import calls
import unicode
import server/backend { Staff, Tx, User }
import ./access
import ./answer { Answer, EarlierAnswer, Ending, Words }
import ./charge { Charge, Filed, Note, Reason }
import ./handover { hand_over }
import ./roles { Role }
import ./shown { Explanation, Waiting }
import ./state { State }

const least_to_show = 5

// The user's own answers, newest first: all that can still be taken back, and the last few in any
// case.
export query mine(user: User, db: State) -> List<Explanation> {
  all = shown.explanations(db, access.explained_by(db, user)).reversed()
  var latest = List<Explanation>()
  for position, explanation in all {
    if position < least_to_show or not explanation.answer.is_booked { latest.push(explanation) }
  }

  latest
}

// The answers that aren't in the books yet, oldest first.
export query to_book(staff: Staff, db: State) -> List<Waiting> {
  shown.waiting(staff, db, access.unbooked(db, User.of_staff(staff)))
}

export mutation set_booked(
  staff: Staff,
  edit db: State,
  edit tx: Tx,
  answer_id: Text,
  is_booked: Bool,
) {
  claim if succeeds {
    state.follows_rules(old db, db, access.bookkeeper(staff, tx))
  }

  claim if succeeds {
    state.keeps_answers_whole(old db, db) and state.changes_only_covered(old db, db, answer_id)
  }

  claim if succeeds {
    every id: Text {
      if (old db).covers(answer_id, id)
          and (old db).saved(id) is some(was)
          and was.answer is some(answer) {
        db.saved(id) is some(now)
          and state.is_next(Charge { ..was, answer: Answer { ..answer, is_booked } }, now)
      }
    }
  }

  claim if (old db).is_valid() and staff.role >= Role.bookkeeper.rank() {
    succeeds == stands(old db, answer_id)
  }

  user = User.of_staff(staff)
  marked = access.covered_by(db, answer_id).map(id => {
    (charge, answer) = access.explained(db, user, id)
    Filed { id, charge: Charge { ..charge, answer: Answer { ..answer, is_booked } } }
  })

  db.revise(access.bookkeeper(staff, tx), marked)
}

export mutation take_back(user: User, edit db: State, answer_id: Text) {
  claim if succeeds { state.follows_rules(old db, db, access.actor(user)) }
  claim if succeeds {
    state.keeps_answers_whole(old db, db) and state.changes_only_covered(old db, db, answer_id)
  }

  claim if succeeds {
    every id: Text {
      if (old db).covers(answer_id, id) and (old db).saved(id) is some(was) {
        db.saved(id) is some(now)
          and state.is_next(
            Charge { ..was, answer: none, earlier_answers: now.earlier_answers },
            now,
          )
          and keeps_answer(was, now, :taken_back)
      }
    }
  }

  claim if (old db).is_valid() {
    succeeds
      == (is_unbooked(old db, answer_id) and every id: Text {
        if (old db).covers(answer_id, id) { (old db).saved(id)?.asked_id == user.id }
      })
  }

  open = access.covered_by(db, answer_id).map(id => {
    (charge, answer) = access.own_explained(db, user, id)
    Filed { id, charge: reopened(charge, answer, :taken_back) }
  })

  db.revise(access.actor(user), open)
  prove state.changes_only_covered(old db, db, answer_id) and every id: Text {
    if (old db).covers(answer_id, id) { db.answer_to(id) is none }
  }
}

// Opens an answer's charges again, for its writer or for someone else.
export mutation send_back(
  staff: Staff,
  edit db: State,
  edit tx: Tx,
  answer_id: Text,
  to_id: Text,
  note: Words,
) {
  claim if succeeds {
    state.follows_rules(old db, db, access.bookkeeper(staff, tx))
  }

  claim if succeeds {
    state.keeps_answers_whole(old db, db) and state.changes_only_covered(old db, db, answer_id)
  }

  claim if succeeds {
    every id: Text {
      if (old db).covers(answer_id, id) and (old db).saved(id) is some(was) {
        db.saved(id) is some(now)
          and now.answer is none
          and now.asked_id == to_id
          and now.details == was.details
          and keeps_answer(was, now, :sent_back(tx.user_id))
      }
    }
  }

  claim if (old db).is_valid() and staff.role >= Role.bookkeeper.rank() {
    succeeds == is_fair_to_send_back(old db, answer_id, to_id, note)
  }

  if unicode.trim(note).is_empty() {
    fail calls.invalid("Say what you'd like to know.", field: "note")
  }

  _ = handover.person_to_ask(db, to_id)
  user = User.of_staff(staff)
  open = access.covered_by(db, answer_id).map(id => {
    (charge, answer) = access.explained(db, user, id)
    var next = reopened(charge, answer, :sent_back(tx.user_id))
    if to_id == charge.asked_id {
      reason = Reason.asked_again(answer.text)
      next.notes.push(Note { author_id: tx.user_id, reason, text: note, at: tx.now })
    } else {
      next = hand_over(db, next, to_id, tx.user_id, note, tx.now)
    }

    prove next.answer is none and next.asked_id == to_id and next.details == charge.details
    prove keeps_answer(charge, next, :sent_back(tx.user_id))
    Filed { id, charge: next }
  })

  prove every filed in open {
    db.covers(answer_id, filed.id)
      and filed.charge.answer is none
      and filed.charge.asked_id == to_id
      and db.saved(filed.id) is some(was)
      and was.details == filed.charge.details
      and keeps_answer(was, filed.charge, :sent_back(tx.user_id))
  }

  prove every id: Text {
    if db.covers(answer_id, id) {
      any filed in open { filed.id == id }
    }
  }

  db.revise(access.bookkeeper(staff, tx), open)
}

fn reopened(charge: Charge, answer: Answer, ending: Ending) -> Charge {
  if answer.is_booked {
    fail calls.invalid("That answer has been booked, so it stays unless a bookkeeper undoes that.")
  }

  var open = Charge { ..copy charge, answer: none }
  open.earlier_answers.push(EarlierAnswer { answer, writer_id: charge.asked_id, ending })
  open
}

spec fn keeps_answer(was: Charge, now: Charge, ending: Ending) -> Bool {
  was.answer is some(answer)
    and now.earlier_answers
      == was.earlier_answers + [EarlierAnswer { answer, writer_id: was.asked_id, ending }]
}

spec fn stands(db: State, answer_id: Text) -> Bool {
  any id: Text { db.covers(answer_id, id) }
}

spec fn is_unbooked(db: State, answer_id: Text) -> Bool {
  stands(db, answer_id) and every id: Text {
    if db.covers(answer_id, id) { db.answer_to(id)?.is_booked == false }
  }
}

spec fn is_fair_to_send_back(db: State, answer_id: Text, to_id: Text, note: Words) -> Bool {
  not unicode.trim(note).is_empty()
    and db.people.row(to_id)?.has_left == false
    and is_unbooked(db, answer_id)
    and every id: Text {
      if db.covers(answer_id, id) and db.saved(id) is some(charge) {
        charge.asked_id == to_id or handover.may_go(db, charge, to_id)
      }
    }
}
