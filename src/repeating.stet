// "Same as last time for all", which answers several questions at once.
part of questions

// The ticked charges of one question, and last time's words as they were offered for it.
pub data Repeat { ticked: List<Version>, words: Words }

// Answers each of these questions as for work, or none of them. Returns the answers' ids.
export mutation repeat_answers(
  user: User,
  edit db: State,
  edit tx: Tx,
  repeats: List<Repeat>,
) -> List<Text> {
  claim if succeeds { state.follows_rules(old db, db, access.actor(user)) }
  claim if succeeds { state.keeps_answers_whole(old db, db) }
  claim if succeeds {
    every id: Text {
      identical(db.saved(id), (old db).saved(id)) or any repeat in repeats { repeat.lists(id) }
    }
  }

  // Every question gets an answer of its own, with the words that were sent for it.
  claim if succeeds {
    result.size == repeats.size and result.all_distinct(id => id) and every i, repeat in repeats {
      have_answer(old db, db, repeat.ticked, repeat.as_answer(result[i], tx.now))
    }
  }

  // They're refused just when one is unfair. A request that comes again is no longer as shown.
  claim if (old db).is_valid() { succeeds == are_fair_repeats(old db, user, repeats) }

  // Nobody is made to say something that they haven't said about that merchant.
  claim if succeeds {
    every repeat in repeats {
      has_said(old db, user, repeat.topic(old db)?.payee, repeat.words)
    }
  }

  if repeats.is_empty() { fail calls.invalid("There's no question to answer.") }
  catalog = db.catalog()
  offered = shown.last_answers(catalog, access.explained_by(db, user))
  var answer_ids = List<Text>(), topics = Set<Topic>(), explained = List<Filed>()
  for done, repeat in repeats {
    invariant answer_ids.size == done and are_new(db, answer_ids)
    invariant every i in 0..done { is_fair_repeat(db, user, offered, repeats[i]) }
    invariant are_topics_of(db, repeats[..done], topics)
    invariant are_given(db, repeats[..done], answer_ids, tx.now, explained)

    answer = new_answer(db, edit tx, :business, repeat.words)
    if answer_ids.last() is some(last) and last >= answer.id { panic("a new id sorts last") }
    (topic, charges) = with_offered(db, user, catalog, offered, repeat, answer)
    if not topics.add(topic) { fail regrouped() }
    answer_ids.push(answer.id)
    explained.append(charges)
  }

  db.revise(access.actor(user), explained)
  proof repeats_are_saved(old db, db, user, offered, repeats, answer_ids, tx.now, explained)
  answer_ids
}

// Like `with_answer`, for words that have to be the ones on offer. This also returns the topic.
fn with_offered(
  db: State,
  user: User,
  catalog: Catalog,
  offered: Map<Payee, Answer>,
  repeat: Repeat,
  answer: Answer,
) -> (Topic, List<Filed>) {
  proved require identical(catalog, db.catalog())
  proved require answer.kind is :business and answer.text == repeat.words
  claim if succeeds {
    is_fair_repeat(db, user, offered, repeat) and repeat.topic(db) == result.0
  }

  claim if succeeds { are_answered(db, repeat.ticked, answer, result.1) }
  claim if db.is_valid() and is_fair_repeat(db, user, offered, repeat) { succeeds }

  charges = with_answer(db, user, repeat.ticked, answer)
  prove every filed in charges {
    db.saved(filed.id) is some(was)
      and grouping.topic_of(catalog, filed.charge) == grouping.topic_of(catalog, was)
  }

  prove access.lists(charges, repeat.ticked[0].id)
  if not grouping.is_one_question(catalog, charges) { fail regrouped() }
  topic = grouping.topic_of(catalog, charges[0].charge)
  if offered.get(topic.payee)?.text != repeat.words {
    text = charges[0].charge.details.merchant
    fail calls.invalid(
      "Last time's words for {text} have changed, so nothing was saved. Please look again."
    )
  }

  (topic, charges)
}

// The page sends each question once and by itself, so they have been parted or joined since.
fn regrouped() -> calls.CallError {
  calls.invalid("Your questions were regrouped, so nothing was saved. Please look again.")
}

// ## What the claims mean

spec fn Repeat.lists(self, id: Text) -> Bool {
  any version in @ticked { version.id == id }
}

spec fn Repeat.topic(self, db: State) -> Topic? {
  opaque

  grouping.topic_of(db.catalog(), try db.saved((try @ticked.first()).id))
}

spec fn Repeat.as_answer(self, id: Text, at: Moment) -> Answer {
  Answer { id, kind: :business, text: @words, at }
}

spec fn is_fair_repeat(db: State, user: User, offered: Map<Payee, Answer>, repeat: Repeat) -> Bool {
  opaque

  is_fair_answer(db, user, repeat.ticked, :business, repeat.words)
    and repeat.topic(db) is some(topic)
    and offered.get(topic.payee)?.text == repeat.words
}

spec fn are_fair_repeats(db: State, user: User, repeats: [Repeat]) -> Bool {
  offered = shown.last_answers(db.catalog(), access.explained_by(db, user))
  not repeats.is_empty()
    and (every repeat in repeats { is_fair_repeat(db, user, offered, repeat) })
    and repeats.all_distinct(repeat => repeat.topic(db))
}

// Whether an answer of theirs stands that gives these words, as for work, to this payee.
spec fn has_said(db: State, user: User, payee: Payee?, words: Words) -> Bool {
  any id: Text {
    db.saved(id) is some(charge)
      and charge.asked_id == user.id
      and charge.answer is some(answer)
      and answer.kind is :business
      and answer.text == words
      and payee == grouping.payee_of(db.catalog(), charge)
  }
}
