// The questions that someone is being asked, and what they can do about them.
import calls
import unicode
import server/backend { Tx, User }
import ./access
import ./answer { Answer, Kind, Words }
import ./charge { Charge, Version }
import ./grouping
import ./handover { hand_over }
import ./shown { Question }
import ./state { State }

export query mine(user: User, db: State) -> List<Question> {
  shown.questions(db, access.asked_of(db, user), explained: access.explained_by(db, user))
}

// This takes the charges that were ticked, and not their question, which may have grown since.
// Returns the answer's id.
export mutation explain(
  user: User,
  edit db: State,
  edit tx: Tx,
  ticked: List<Version>,
  kind: Kind,
  text: Words,
) -> Text {
  if ticked.is_empty() { fail calls.invalid("Tick at least one charge.") }
  if kind is :business and unicode.trim(text).is_empty() {
    fail calls.invalid("Say what it was for.", field: "text")
  }

  topics = ticked.map(version => grouping.topic_of(access.own_as_shown(db, user, version)))
  if Set.of(topics).size > 1 { fail calls.invalid("Answer one question at a time.") }

  answer = Answer { id: tx.new_id(), kind, text, at: tx.now }
  for version in ticked {
    charge = access.own_as_shown(db, user, version)
    db.revise(version.id, Charge { ..charge, answer })
  }

  answer.id
}

// A bookkeeper may do this to anyone's question. Returns the receiver's name.
export mutation pass_on(
  user: User,
  edit db: State,
  edit tx: Tx,
  ticked: List<Version>,
  to_id: Text,
  note: Words,
) -> Text {
  if ticked.is_empty() { fail calls.invalid("Tick at least one charge.") }
  for version in ticked {
    charge = access.open_as_shown(db, user, version)
    db.revise(version.id, hand_over(db, tx, charge, to_id, note))
  }

  db.name_of(to_id)
}
