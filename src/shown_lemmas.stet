// The steps from what `grouping.group` claims of groups to what's claimed of questions.
part of shown

proof fn groups_make_questions(db: State, open: [Filed], groups: [Group], asked: [Question]) {
  require asked.size == groups.size and every i, group in groups { asked[i].shows(group) }
  require every filed in open {
    any group in groups { group.topic == grouping.topic_of(db.catalog(), filed.charge) }
  }

  require every group in groups {
    group.charges
        == open.filter(filed => grouping.topic_of(db.catalog(), filed.charge) == group.topic)
      and not group.charges.is_empty()
      and grouping.adds_up(group)
      and every filed in group.charges { filed.charge.asked_id == group.topic.asked_id }
  }

  require every i in 0..groups.size {
    every j in 0..i {
      groups[j].topic != groups[i].topic and groups[j].clears >= groups[i].clears
    }
  }

  claim if db.are_saved(open) and every filed in open { filed.charge.answer is none } {
    are_sound(db, asked)
  }

  claim every filed in open {
    any question in asked { question.lists(filed.id) }
  }

  claim every question in asked {
    any filed in open { filed.charge.asked_id == question.asked_id }
  }

  prove every group in groups {
    every filed in group.charges {
      open.has(filed) and grouping.topic_of(db.catalog(), filed.charge) == group.topic
    }
  }

  prove every filed in open {
    any group in groups { group.charges.has(filed) }
  }

  prove every i, group in groups {
    every filed in group.charges { asked[i].lists(filed.id) }
  }

  prove every i, group in groups {
    open.has(group.charges[0]) and group.charges[0].charge.asked_id == asked[i].asked_id
  }

  prove if db.are_saved(open) {
    every group in groups { db.are_saved(group.charges) }
  } by {
    prove every group in groups { db.are_saved(group.charges) } by {
      some_are_saved(
        db,
        open,
        filed => grouping.topic_of(db.catalog(), filed.charge) == group.topic,
      )
    }
  }

  prove if db.are_saved(open) {
    every i, group in groups {
      every line in asked[i].lines { line.topic(db) == group.topic }
    }
  }

  prove if db.are_saved(open) and every filed in open { filed.charge.answer is none } {
    are_sound(db, asked)
  } by {
    groups_are_sound(db, groups, asked)
  }
}

proof fn some_are_saved(db: State, all: [Filed], keeps: fn(Filed) -> Bool) {
  require db.are_saved(all)
  claim db.are_saved(all.filter(keeps))

  if all.size > 0 { some_are_saved(db, all[..all.size - 1], keeps) }
}

pub proof fn some_are_sound(db: State, asked: [Question], keeps: fn(Question) -> Bool) {
  require are_sound(db, asked)
  claim are_sound(db, asked.filter(keeps))

  if asked.size > 0 { some_are_sound(db, asked[..asked.size - 1], keeps) }
}

proof fn group_is_sound(db: State, group: Group, question: Question) {
  require question.shows(group)
    and grouping.adds_up(group)
    and db.are_saved(group.charges)
    and not group.charges.is_empty()
  require every filed in group.charges {
    filed.charge.answer is none and filed.charge.asked_id == group.topic.asked_id
  }

  require every line in question.lines { line.topic(db) == group.topic }
  claim question.is_sound(db) and question.clears() == group.clears.units
}

proof fn groups_are_sound(db: State, groups: [Group], asked: [Question]) {
  require asked.size == groups.size
  require every i, group in groups {
    asked[i].shows(group)
      and grouping.adds_up(group)
      and db.are_saved(group.charges)
      and not group.charges.is_empty()
  }

  require every group in groups {
    every filed in group.charges {
      filed.charge.answer is none and filed.charge.asked_id == group.topic.asked_id
    }
  }

  require every i, group in groups {
    every line in asked[i].lines { line.topic(db) == group.topic }
  }

  require every i in 0..groups.size {
    every j in 0..i {
      groups[j].topic != groups[i].topic and groups[j].clears >= groups[i].clears
    }
  }

  claim are_sound(db, asked)

  prove every i, group in groups {
    asked[i].is_sound(db) and asked[i].clears() == group.clears.units
  } by {
    group_is_sound(db, group, asked[i])
  }
}
