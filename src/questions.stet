// The questions that someone is being asked, and what they can do about them.
part questions_lemmas

import calls
import unicode
import server/backend { Tx, User }
import ./access
import ./answer { Answer, Kind, Words }
import ./charge { Charge, Filed, Note, Version }
import ./grouping { Payee, Topic }
import ./handover { hand_over }
import ./catalog as named_merchant { Catalog }
import ./roles { Role }
import ./shown { Question }
import ./state { State }

export query mine(user: User, db: State) -> List<Question> {
  // Each open charge that the user is asked about is in exactly one question, and no other is.
  claim succeeds and shown.are_sound(db, result)
  claim succeeds and every question in result { question.asked_id == user.id }
  claim if succeeds and db.is_valid() {
    every id: Text {
      if db.waits_on(id) == user.id {
        any question in result { question.lists(id) }
      }
    }
  }

  // A colleague is quoted no words but their own.
  claim succeeds and every question in result { question.may_be_sent(db, access.actor(user)) }

  open = access.asked_of(db, user)
  shown.questions(db, access.actor(user), open, explained: access.explained_by(db, user))
}

// This takes the charges that were ticked, and not their question, which may have grown since.
// Returns the answer's id.
export mutation explain(
  user: User,
  edit db: State,
  edit tx: Tx,
  ticked: List<Version>,
  kind: Kind,
  words: Words,
) -> Text {
  claim if succeeds { state.follows_rules(old db, db, access.actor(user)) }
  claim if succeeds { state.keeps_answers_whole(old db, db) }
  claim if succeeds {
    touches_only(old db, db, ticked) and are_as_shown(old db, ticked)
  }

  // Each ticked charge gets just the answer that was sent, and is otherwise as it was.
  claim if succeeds {
    every version in ticked {
      (old db).saved(version.id) is some(was)
        and db.saved(version.id) is some(now)
        and state.is_next(
          Charge { ..was, answer: Answer { id: result, kind, text: words, at: tx.now } },
          now,
        )
    }
  }

  // An answer is refused just when it's unfair.
  claim if (old db).is_valid() {
    succeeds == is_fair_answer(old db, user, ticked, kind, words)
  }

  answer = new_answer(db, edit tx, kind, words)
  explained = with_answer(db, user, ticked, answer)

  // The page only sends charges from one question, so these have been parted since.
  if not grouping.is_one_question(db.catalog(), explained) {
    fail calls.invalid(
      "These charges were regrouped, so nothing was saved. Answer one question at a time."
    )
  }

  db.revise(access.actor(user), explained)
  answer.id
}

// The ticked charges of one question, and last time's words as they were offered for it.
pub data Repeat { ticked: List<Version>, words: Words }

// Answers each of these questions as for work, or none of them. Returns the answers' ids.
export mutation repeat_answers(
  user: User,
  edit db: State,
  edit tx: Tx,
  repeats: List<Repeat>,
) -> List<Text> {
  claim if succeeds { state.follows_rules(old db, db, access.actor(user)) }
  claim if succeeds { state.keeps_answers_whole(old db, db) }
  claim if succeeds {
    every id: Text {
      identical(db.saved(id), (old db).saved(id)) or any repeat in repeats { repeat.lists(id) }
    }
  }

  // Every question gets an answer of its own, with the words that were sent for it.
  claim if succeeds {
    result.size == repeats.size and result.all_distinct(id => id) and every i, repeat in repeats {
      have_answer(old db, db, repeat.ticked, repeat.as_answer(result[i], tx.now))
    }
  }

  // They're refused just when one is unfair. A request that comes again is no longer as shown.
  claim if (old db).is_valid() { succeeds == are_fair_repeats(old db, user, repeats) }

  // Nobody is made to say something that they haven't said about that merchant.
  claim if succeeds {
    every repeat in repeats {
      has_said(old db, user, repeat.topic(old db)?.payee, repeat.words)
    }
  }

  if repeats.is_empty() { fail calls.invalid("There's no question to answer.") }
  catalog = db.catalog()
  offered = shown.last_answers(catalog, access.explained_by(db, user))
  var answer_ids = List<Text>(), topics = Set<Topic>(), explained = List<Filed>()
  for done, repeat in repeats {
    invariant answer_ids.size == done and are_new(db, answer_ids)
    invariant every i in 0..done { is_fair_repeat(db, user, offered, repeats[i]) }
    invariant are_topics_of(db, repeats[..done], topics)
    invariant are_given(db, repeats[..done], answer_ids, tx.now, explained)

    answer = new_answer(db, edit tx, :business, repeat.words)
    if answer_ids.last() is some(last) and last >= answer.id { panic("a new id sorts last") }
    (topic, charges) = with_offered(db, user, catalog, offered, repeat, answer)
    if not topics.add(topic) { fail regrouped() }
    answer_ids.push(answer.id)
    explained.append(charges)
  }

  db.revise(access.actor(user), explained)
  proof repeats_are_saved(old db, db, user, offered, repeats, answer_ids, tx.now, explained)
  answer_ids
}

// Like `with_answer`, for words that have to be the ones on offer. This also returns the topic.
fn with_offered(
  db: State,
  user: User,
  catalog: Catalog,
  offered: Map<Payee, Answer>,
  repeat: Repeat,
  answer: Answer,
) -> (Topic, List<Filed>) {
  proved require identical(catalog, db.catalog())
  proved require answer.kind is :business and answer.text == repeat.words
  claim if succeeds {
    is_fair_repeat(db, user, offered, repeat) and repeat.topic(db) == result.0
  }

  claim if succeeds { are_answered(db, repeat.ticked, answer, result.1) }
  claim if db.is_valid() and is_fair_repeat(db, user, offered, repeat) { succeeds }

  charges = with_answer(db, user, repeat.ticked, answer)
  prove every filed in charges {
    db.saved(filed.id) is some(was)
      and grouping.topic_of(catalog, filed.charge) == grouping.topic_of(catalog, was)
  }

  prove access.lists(charges, repeat.ticked[0].id)
  if not grouping.is_one_question(catalog, charges) { fail regrouped() }
  topic = grouping.topic_of(catalog, charges[0].charge)
  if offered.get(topic.payee)?.text != repeat.words {
    text = charges[0].charge.details.merchant
    fail calls.invalid(
      "Last time's words for {text} have changed, so nothing was saved. Please look again."
    )
  }

  (topic, charges)
}

// The page sends each question once and by itself, so they have been parted or joined since.
fn regrouped() -> calls.CallError {
  calls.invalid("Your questions were regrouped, so nothing was saved. Please look again.")
}

fn new_answer(db: State, edit tx: Tx, kind: Kind, words: Words) -> Answer {
  answer = Answer { id: tx.new_id(), kind, text: words, at: tx.now }
  if db.covered_count(answer.id) > 0 { panic("a new id isn't in use") }
  answer
}

// Returns the ticked charges as they'd be with this answer, if the user may give it.
fn with_answer(db: State, user: User, ticked: [Version], answer: Answer) -> List<Filed> {
  claim if succeeds {
    may_answer(db, user, ticked, answer.kind, answer.text)
      and are_answered(db, ticked, answer, result)
  }

  claim if db.is_valid() and may_answer(db, user, ticked, answer.kind, answer.text) { succeeds }

  if ticked.is_empty() { fail calls.invalid("Tick at least one charge.") }
  if answer.kind is :business and unicode.trim(answer.text).is_empty() {
    fail calls.invalid("Say what it was for.", field: "words")
  }

  once_each(ticked).map(version => Filed {
    id: version.id,
    charge: Charge { ..access.own_as_shown(db, user, version), answer },
  })
}

// A bookkeeper may do this to anyone's question. Returns the receiver's name.
export mutation pass_on(
  user: User,
  edit db: State,
  edit tx: Tx,
  ticked: List<Version>,
  to_id: Text,
  note: Words,
) -> Text {
  claim if succeeds { state.follows_rules(old db, db, access.actor(user)) }
  claim if succeeds { state.keeps_answers_whole(old db, db) }
  claim if succeeds {
    touches_only(old db, db, ticked) and are_as_shown(old db, ticked)
  }

  // Each ticked charge goes to the receiver with the note, and is still open and otherwise as it
  // was.
  claim if succeeds {
    every version in ticked {
      (old db).saved(version.id) is some(was)
        and db.saved(version.id) is some(now)
        and is_passed(was, now, user.id, to_id, note, tx.now)
    }
  }

  // A pass is refused just when it's unfair.
  claim if (old db).is_valid() { succeeds == is_fair_pass(old db, user, ticked, to_id) }

  if ticked.is_empty() { fail calls.invalid("Tick at least one charge.") }
  passed = once_each(ticked).map(version => Filed {
    id: version.id,
    charge: hand_over(db, access.open_as_shown(db, user, version), to_id, user.id, note, tx.now),
  })

  prove every filed in passed {
    db.saved(filed.id) is some(was)
      and is_passed(was, filed.charge, user.id, to_id, note, tx.now)
      and handover.may_go(db, was, to_id)
  }

  prove every version in ticked {
    any filed in passed { filed.id == version.id }
  }

  db.revise(access.actor(user), passed)
  prove every filed in passed { db.answer_to(filed.id) is none }
  prove every id: Text {
    identical(db.saved(id), (old db).saved(id))
      or (db.answer_to(id) is none and (old db).answer_to(id) is none)
  }

  db.name_of(to_id)
}

// Otherwise a caller could fill the memory with copies of one charge.
fn once_each(ticked: [Version]) -> List<Version> {
  claim every version in ticked { result.has(version) }
  claim every version in result { ticked.has(version) }

  Set.of(ticked).into_list()
}

spec fn touches_only(before: State, after: State, ticked: [Version]) -> Bool {
  every id: Text {
    identical(after.saved(id), before.saved(id)) or any version in ticked { version.id == id }
  }
}

spec fn is_passed(
  was: Charge,
  now: Charge,
  by_id: Text,
  to_id: Text,
  text: Words,
  at: Moment,
) -> Bool {
  now.asked_id == to_id
    and now.answer is none
    and now.details == was.details
    and now.notes
      == was.notes + [
        Note {
          author_id: by_id,
          reason: if was.asked_id == by_id { :passed } else { :moved },
          text,
          at,
        },
      ]
}

spec fn are_as_shown(db: State, ticked: [Version]) -> Bool {
  every version in ticked { access.is_as_shown(db, version) }
}

spec fn may_answer(db: State, user: User, ticked: [Version], kind: Kind, words: Words) -> Bool {
  not ticked.is_empty()
    and are_as_shown(db, ticked)
    and (kind is not :business or not unicode.trim(words).is_empty())
    and every version in ticked { db.saved(version.id)?.asked_id == user.id }
}

spec fn is_fair_answer(db: State, user: User, ticked: [Version], kind: Kind, words: Words) -> Bool {
  may_answer(db, user, ticked, kind, words) and every version in ticked {
    db.saved(version.id) is some(charge)
      and db.saved(ticked[0].id) is some(first)
      and grouping.topic_of(db.catalog(), charge) == grouping.topic_of(db.catalog(), first)
  }
}

spec fn Repeat.lists(self, id: Text) -> Bool {
  any version in @ticked { version.id == id }
}

spec fn Repeat.topic(self, db: State) -> Topic? {
  opaque

  grouping.topic_of(db.catalog(), try db.saved((try @ticked.first()).id))
}

spec fn Repeat.as_answer(self, id: Text, at: Moment) -> Answer {
  Answer { id, kind: :business, text: @words, at }
}

spec fn have_answer(before: State, after: State, ticked: [Version], answer: Answer) -> Bool {
  every version in ticked {
    before.saved(version.id) is some(was)
      and after.saved(version.id) is some(now)
      and state.is_next(Charge { ..was, answer }, now)
  }
}

spec fn is_fair_repeat(db: State, user: User, offered: Map<Payee, Answer>, repeat: Repeat) -> Bool {
  opaque

  is_fair_answer(db, user, repeat.ticked, :business, repeat.words)
    and repeat.topic(db) is some(topic)
    and offered.get(topic.payee)?.text == repeat.words
}

spec fn are_fair_repeats(db: State, user: User, repeats: [Repeat]) -> Bool {
  offered = shown.last_answers(db.catalog(), access.explained_by(db, user))
  not repeats.is_empty()
    and (every repeat in repeats { is_fair_repeat(db, user, offered, repeat) })
    and repeats.all_distinct(repeat => repeat.topic(db))
}

// Whether an answer of theirs stands that gives these words, as for work, to this payee.
spec fn has_said(db: State, user: User, payee: Payee?, words: Words) -> Bool {
  any id: Text {
    db.saved(id) is some(charge)
      and charge.asked_id == user.id
      and charge.answer is some(answer)
      and answer.kind is :business
      and answer.text == words
      and payee == grouping.payee_of(db.catalog(), charge)
  }
}

spec fn is_fair_pass(db: State, user: User, ticked: [Version], to_id: Text) -> Bool {
  not ticked.is_empty() and are_as_shown(db, ticked) and every version in ticked {
    db.saved(version.id) is some(charge)
      and (charge.asked_id == user.id or user.role >= Role.bookkeeper.rank())
      and handover.may_go(db, charge, to_id)
  }
}
