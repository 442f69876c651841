// Answering one question.
part of questions

// This takes the charges that were ticked, and not their question, which may have grown since.
// Returns the answer's id.
export mutation explain(
  user: User,
  edit db: State,
  edit tx: Tx,
  ticked: List<Version>,
  kind: Kind,
  words: Words,
) -> Text {
  claim if succeeds { state.follows_rules(old db, db, access.actor(user)) }
  claim if succeeds { state.keeps_answers_whole(old db, db) }
  claim if succeeds {
    state.changes_only_ticked(old db, db, ticked) and are_as_shown(old db, ticked)
  }

  claim if succeeds {
    have_answer(old db, db, ticked, Answer { id: result, kind, text: words, at: tx.now })
  }

  // An answer is refused just when it's unfair.
  claim if (old db).is_valid() {
    succeeds == is_fair_answer(old db, user, ticked, kind, words)
  }

  answer = new_answer(db, edit tx, kind, words)
  explained = with_answer(db, user, ticked, answer)

  // The page only sends charges from one question, so these have been parted since.
  if not grouping.is_one_question(db.catalog(), explained) {
    fail calls.invalid(
      "These charges were regrouped, so nothing was saved. Answer one question at a time."
    )
  }

  db.revise(access.actor(user), explained)
  answer.id
}

fn new_answer(db: State, edit tx: Tx, kind: Kind, words: Words) -> Answer {
  answer = Answer { id: tx.new_id(), kind, text: words, at: tx.now }
  if db.covered_count(answer.id) > 0 { panic("a new id isn't in use") }
  answer
}

// Returns the ticked charges as they'd be with this answer, if the user may give it.
fn with_answer(db: State, user: User, ticked: [Version], answer: Answer) -> List<Filed> {
  claim if succeeds {
    may_answer(db, user, ticked, answer.kind, answer.text)
      and are_answered(db, ticked, answer, result)
  }

  claim if db.is_valid() and may_answer(db, user, ticked, answer.kind, answer.text) { succeeds }

  if ticked.is_empty() { fail calls.invalid("Tick at least one charge.") }
  if answer.kind is :business and unicode.trim(answer.text).is_empty() {
    fail calls.invalid("Say what it was for.", field: "words")
  }

  once_each(ticked).map(version => Filed {
    id: version.id,
    charge: Charge { ..access.own_as_shown(db, user, version), answer },
  })
}

// ## What the claims mean

spec fn may_answer(db: State, user: User, ticked: [Version], kind: Kind, words: Words) -> Bool {
  not ticked.is_empty()
    and are_as_shown(db, ticked)
    and (kind is not :business or not unicode.trim(words).is_empty())
    and every version in ticked { db.saved(version.id)?.asked_id == user.id }
}

spec fn is_fair_answer(db: State, user: User, ticked: [Version], kind: Kind, words: Words) -> Bool {
  may_answer(db, user, ticked, kind, words) and every version in ticked {
    db.saved(version.id) is some(charge)
      and db.saved(ticked[0].id) is some(first)
      and grouping.topic_of(db.catalog(), charge) == grouping.topic_of(db.catalog(), first)
  }
}

// Each ticked charge has just this answer, and is otherwise as it was.
spec fn have_answer(before: State, after: State, ticked: [Version], answer: Answer) -> Bool {
  every version in ticked {
    before.saved(version.id) is some(was)
      and after.saved(version.id) is some(now)
      and state.is_next(Charge { ..was, answer }, now)
  }
}

// `charges` are just the ticked ones, each with this answer.
spec fn are_answered(db: State, ticked: [Version], answer: Answer, charges: [Filed]) -> Bool {
  (every version in ticked { access.lists(charges, version.id) }) and every filed in charges {
    (any version in ticked { version.id == filed.id }) and is_answered(db, filed, answer)
  }
}

spec fn is_answered(db: State, filed: Filed, answer: Answer) -> Bool {
  db.saved(filed.id) is some(was) and identical(filed.charge, Charge { ..was, answer })
}
