// What becomes of an answer. An answer is never reworded, so its id says just what was read.
import calls
import server/backend { Staff, Tx, User }
import ./access
import ./answer { Answer }
import ./charge { Charge }
import ./shown { Explanation }
import ./state { State }

// The answers that aren't in the books yet, oldest first.
export query to_book(staff: Staff, db: State) -> List<Explanation> {
  shown.explanations(db, access.unbooked(db, User.of_staff(staff)))
}

export mutation set_booked(staff: Staff, edit db: State, answer_id: Text, is_booked: Bool) {
  user = User.of_staff(staff)
  for id in access.covered_by(db, answer_id) {
    (charge, answer) = access.explained(db, user, id)
    db.revise(id, Charge { ..charge, answer: Answer { ..answer, is_booked } })
  }
}
