// The questions that someone is being asked, and what they can do about them.
import calls
import unicode
import server/backend { Tx, User }
import ./access
import ./answer { Answer, Kind, Words }
import ./charge { Charge, Version }
import ./grouping
import ./shown { Question }
import ./state { State }

export query mine(user: User, db: State) -> List<Question> {
  shown.questions(db, access.asked_of(db, user))
}

// This takes the charges that were ticked, and not their question, which may have grown since.
// Returns the answer's id.
export mutation explain(
  user: User,
  edit db: State,
  edit tx: Tx,
  ticked: List<Version>,
  kind: Kind,
  text: Words,
) -> Text {
  if ticked.is_empty() { fail calls.invalid("Tick at least one charge.") }
  if kind is :business and unicode.trim(text).is_empty() {
    fail calls.invalid("Say what it was for.", field: "text")
  }

  topics = ticked.map(version => grouping.topic_of(access.own_as_shown(db, user, version)))
  if Set.of(topics).size > 1 { fail calls.invalid("Answer one question at a time.") }

  answer = Answer { id: tx.new_id(), kind, text, at: tx.now }
  for version in ticked {
    charge = access.own_as_shown(db, user, version)
    db.revise(version.id, Charge { ..charge, answer })
  }

  answer.id
}

// A bookkeeper may do this to anyone's question.
export mutation pass_on(
  user: User,
  edit db: State,
  edit tx: Tx,
  ticked: List<Version>,
  to_id: Text,
  note: Words,
) {
  if ticked.is_empty() { fail calls.invalid("Tick at least one charge.") }
  receiver = db.people.get(to_id) else fail calls.invalid("Choose someone to ask.", field: "to_id")
  if receiver.has_left {
    fail calls.invalid("{receiver.name} has left.", field: "to_id")
  }

  for version in ticked {
    charge = access.open_as_shown(db, user, version)
    passed = charge.handed_to(to_id, tx.user_id, note, tx.now)
      else fail cannot_receive(receiver.name, has_it: charge.asked_id == to_id)
    db.revise(version.id, passed)
  }
}

fn cannot_receive(name: Str, has_it: Bool) -> calls.CallError {
  message = if has_it {
    "{name} already has this."
  } else {
    "{name} has already passed one of these on, so it can't go back to them."
  }

  calls.invalid(message, field: "to_id")
}
