// The bookkeeper's view of what's still open, and with whom.
import server/backend { Staff, User }
import ../share/money { Money }
import ./access
import ./shown { Question }
import ./state { State }

// One person's questions, in the order that they see them.
pub data Desk { key id: Text, name: Text, has_left: Bool, questions: List<Question>, total: Money }

// The desks that have the largest totals come first.
export query desks(staff: Staff, db: State) -> List<Desk> {
  var by_person = Map<Text, List<Question>>()
  for question in shown.questions(db, access.all_open(db, User.of_staff(staff))) {
    by_person.get_or_insert(question.asked_id, []).push(question)
  }

  by_person.map((id, questions) => Desk(db, id, questions)).sorted_by(desk => -desk.total.units)
}

fn Desk.new(db: State, id: Text, questions: List<Question>) -> Desk {
  Desk {
    id,
    name: db.name_of(id),
    has_left: db.people.get(id)?.has_left != false,
    questions,
    total: questions.sum(question => question.total),
  }
}
