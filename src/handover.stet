// Gives a charge to someone else, or says why it can't go to them.
import calls
import ./answer { Words }
import ./charge { Charge }
import ./state { Person, State }

pub fn hand_over(
  db: State,
  charge: Charge,
  to_id: Text,
  by_id: Text,
  note: Words,
  at: Moment,
) -> Charge {
  claim succeeds == may_go(db, charge, to_id)

  receiver = person_to_ask(db, to_id)
  if to_id == charge.asked_id { fail refusal("{receiver.name} already has this.") }
  charge.handed_to(to_id, by_id, note, at) else fail refusal(
    "{receiver.name} has already passed one of these on, so it can't go back to them."
  )
}

// Fails unless they're still here.
pub fn person_to_ask(db: State, id: Text) -> Person {
  person = db.people.get(id) else fail refusal("Choose someone to ask.")

  // This names no field. The page is about to clear that choice, and a message there would go too.
  if person.has_left { fail calls.invalid("{person.name} has left.") }
  person
}

pub spec fn may_go(db: State, charge: Charge, to_id: Text) -> Bool {
  db.people.row(to_id)?.has_left == false
    and charge.asked_id != to_id
    and not charge.passed_by.has(to_id)
}

fn refusal(message: Str) -> calls.CallError { calls.invalid(message, field: "to_id") }
