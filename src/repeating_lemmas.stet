// The steps from what each repeat gives to what's claimed of them all.
part of questions

// No charge has one of these answers' ids, and they all differ.
spec fn are_new(db: State, answer_ids: [Text]) -> Bool {
  (every answer_id in answer_ids {
    every id: Text { not db.covers(answer_id, id) }
  })
    and every i in 0..answer_ids.size {
      every j in 0..i { answer_ids[j] < answer_ids[i] }
    }
}

spec fn are_topics_of(db: State, repeats: [Repeat], topics: Set<Topic>) -> Bool {
  repeats.all_distinct(repeat => repeat.topic(db)) and every topic: Topic {
    topics.has(topic) == any repeat in repeats { repeat.topic(db) == topic }
  }
}

spec fn are_given(
  db: State,
  repeats: [Repeat],
  answer_ids: [Text],
  at: Moment,
  explained: [Filed],
) -> Bool {
  opaque

  answer_ids.size == repeats.size
    and (every repeat in repeats {
      every version in repeat.ticked { access.lists(explained, version.id) }
    })
    and every filed in explained {
      any i in 0..repeats.size {
        repeats[i].lists(filed.id)
          and is_answered(db, filed, repeats[i].as_answer(answer_ids[i], at))
      }
    }
}

proof fn repeats_are_saved(
  before: State,
  after: State,
  user: User,
  offered: Map<Payee, Answer>,
  repeats: [Repeat],
  answer_ids: [Text],
  at: Moment,
  explained: [Filed],
) {
  require every repeat in repeats { is_fair_repeat(before, user, offered, repeat) }
  require repeats.all_distinct(repeat => repeat.topic(before))
  require are_new(before, answer_ids) and are_given(before, repeats, answer_ids, at, explained)
  require state.changes_only_filed(before, after, explained) and after.has_saved(explained)
  claim every i, repeat in repeats {
    have_answer(before, after, repeat.ticked, repeat.as_answer(answer_ids[i], at))
  }

  claim every id: Text {
    identical(after.saved(id), before.saved(id)) or any repeat in repeats { repeat.lists(id) }
  }

  claim state.keeps_answers_whole(before, after)

  // Two questions share no charge, since a charge has one topic.
  prove every repeat in repeats {
    every version in repeat.ticked {
      before.saved(version.id) is some(was)
        and was.answer is none
        and was.asked_id == user.id
        and repeat.topic(before) == grouping.topic_of(before.catalog(), was)
    }
  }

  prove every i, repeat in repeats {
    every filed in explained {
      if repeat.lists(filed.id) {
        is_answered(before, filed, repeat.as_answer(answer_ids[i], at))
      }
    }
  }

  prove every i, repeat in repeats {
    have_answer(before, after, repeat.ticked, repeat.as_answer(answer_ids[i], at))
  }

  prove every id: Text {
    identical(after.saved(id), before.saved(id)) or any i in 0..repeats.size {
      before.answer_to(id) is none
        and after.answer_to(id) == repeats[i].as_answer(answer_ids[i], at)
        and after.saved(id)?.asked_id == user.id
    }
  }
}
