// The bookkeeper's view of what's still open, and with whom.
import server/backend { Staff, User }
import ../share/money { Money }
import ./access
import ./shown { Question }
import ./state { State }

// One person's questions, in the order that they see them.
pub data Desk {
  key id: Text,
  name: Text,
  has_left: Bool,
  reminded_at: Moment?,
  questions: List<Question>,
  total: Money,
}

// The desks that have the largest totals come first.
export query desks(staff: Staff, db: State) -> List<Desk> {
  var by_person = Map<Text, List<Question>>()
  for question in shown.questions(db, access.all_open(db, User.of_staff(staff))) {
    by_person.get_or_insert(question.asked_id, []).push(question)
  }

  by_person.map((id, questions) => Desk(db, id, questions)).sorted_by(desk => -desk.total.units)
}

fn Desk.new(db: State, id: Text, questions: List<Question>) -> Desk {
  person = db.people.get(id) else panic("whoever is asked is on the list of people")
  Desk {
    id,
    name: person.name,
    has_left: person.has_left,
    reminded_at: person.reminded_at,
    questions,
    total: questions.sum(question => question.total),
  }
}
