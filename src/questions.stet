// The questions that someone is being asked, and what they can do about them.
import calls
import unicode
import server/backend { Tx, User }
import ./access
import ./answer { Answer, Kind, Words }
import ./charge { Charge, Filed, Version }
import ./grouping
import ./handover { hand_over }
import ./shown { Question }
import ./state { State }

export query mine(user: User, db: State) -> List<Question> {
  shown.questions(db, access.asked_of(db, user), explained: access.explained_by(db, user))
}

// This takes the charges that were ticked, and not their question, which may have grown since.
// Returns the answer's id.
export mutation explain(
  user: User,
  edit db: State,
  edit tx: Tx,
  ticked: List<Version>,
  kind: Kind,
  words: Words,
) -> Text {
  claim if succeeds { state.follows_rules(old db, db, access.actor(user)) }

  // No charge is touched unless it was ticked, and is still the revision that was shown.
  claim if succeeds {
    every id: Text {
      identical(db.saved(id), (old db).saved(id)) or any version in ticked { version.id == id }
    }
  }

  claim if succeeds {
    every version in ticked {
      (old db).saved(version.id) is some(was) and was.revision == version.revision
    }
  }

  if ticked.is_empty() { fail calls.invalid("Tick at least one charge.") }
  if kind is :business and unicode.trim(words).is_empty() {
    fail calls.invalid("Say what it was for.", field: "words")
  }

  answer = Answer { id: tx.new_id(), kind, text: words, at: tx.now }
  explained = ticked.map(version => Filed {
    id: version.id,
    charge: Charge { ..access.own_as_shown(db, user, version), answer },
  })

  if not grouping.is_one_question(explained) {
    fail calls.invalid("Answer one question at a time.")
  }

  db.revise(access.actor(user), explained)
  answer.id
}

// A bookkeeper may do this to anyone's question. Returns the receiver's name.
export mutation pass_on(
  user: User,
  edit db: State,
  edit tx: Tx,
  ticked: List<Version>,
  to_id: Text,
  note: Words,
) -> Text {
  claim if succeeds { state.follows_rules(old db, db, access.actor(user)) }

  if ticked.is_empty() { fail calls.invalid("Tick at least one charge.") }
  passed = ticked.map(version => Filed {
    id: version.id,
    charge: hand_over(db, access.open_as_shown(db, user, version), to_id, user.id, note, tx.now),
  })

  db.revise(access.actor(user), passed)
  db.name_of(to_id)
}
