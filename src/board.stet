// The bookkeeper's view of what's still open, and with whom.
import server/backend { Staff, User }
import ../share/money { Money }
import ./access
import ./roles { Role }
import ./shown { Question }
import ./state { State }

// One person's questions, in the order that they see them.
pub data Desk {
  key id: Text,
  name: Text,
  has_left: Bool,
  reminded_at: Moment?,
  questions: List<Question>,
  total: Money,
}

// The desks that have the largest totals come first.
export query desks(staff: Staff, db: State) -> List<Desk> {
  // Every open charge is on a desk. Nobody has two, and a desk has only its own person's charges.
  claim if succeeds and db.is_valid() and staff.role >= Role.bookkeeper.rank() {
    every id: Text {
      if db.waits_on(id) is not none {
        any desk in result {
          any question in desk.questions { question.lists(id) }
        }
      }
    }
  }

  claim succeeds and result.all_distinct(desk => desk.id)
  claim succeeds and every desk in result { desk.is_sound(db) }
  claim succeeds and every i in 1..result.size { result[i - 1].total >= result[i].total }

  user = User.of_staff(staff)
  asked = shown.questions(db, access.actor(user), access.all_open(db, user))
  by_person = asked.group_by(question => copy question.asked_id)
  prove every id, questions in by_person { shown.are_sound(db, questions) } by {
    shown.some_are_sound(db, asked, question => question.asked_id == id)
  }

  unsorted = by_person.map((id, questions) => Desk(db, id, questions))
  prove every i, entry in by_person.entry_list() {
    unsorted[i].id == entry.key and identical(unsorted[i].questions, entry.value)
  }

  prove every desk in unsorted {
    desk.total.units == desk.questions.sum(question => question.total.units)
  }

  prove every question in asked {
    any desk in unsorted { desk.questions.has(question) }
  }

  unsorted.sorted_by(desk => -desk.total.units)
}

spec fn Desk.is_sound(self, db: State) -> Bool {
  opaque

  not @questions.is_empty()
    and shown.are_sound(db, @questions)
    and @total.units == @questions.sum(question => question.total.units)
    and every question in @questions { question.asked_id == @id }
}

fn Desk.new(db: State, id: Text, questions: List<Question>) -> Desk {
  claim result.id == id and identical(result.questions, questions)
  claim result.total.units == questions.sum(question => question.total.units)

  person = db.people.get(id) else panic("whoever is asked is on the list of people")
  Desk {
    id,
    name: person.name,
    has_left: person.has_left,
    reminded_at: person.reminded_at,
    questions,
    total: questions.sum(question => question.total),
  }
}
