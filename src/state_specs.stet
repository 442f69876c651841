// The words that claims use of saved data. None of this is ever run.
part of state

// ## Saved charges and their answers

// What's saved under an id. Only a proof can call this, so it can't give a charge away.
pub spec fn State.saved(self, id: Text) -> Charge? {
  if @charges.row(id) is some(row) { some(inside(row)) } else { none }
}

// These are saved charges, just as they're saved, and none is listed twice.
pub spec fn State.are_saved(self, listed: [Filed]) -> Bool {
  listed.all_distinct(filed => filed.id)
    and every filed in listed { identical(@saved(filed.id), some(filed.charge)) }
}

// Who is being asked about a charge. That's none unless it's saved and open.
pub spec fn State.waits_on(self, id: Text) -> Text? {
  if @saved(id) is some(charge) and charge.answer is none { some(charge.asked_id) } else { none }
}

pub spec fn State.answer_to(self, id: Text) -> Answer? { @saved(id)?.answer }

pub spec fn State.covers(self, answer_id: Text, id: Text) -> Bool {
  @answer_to(id) is some(answer) and answer.id == answer_id
}

spec fn State.share_answer(self, one: Text, other: Text) -> Bool {
  @answer_to(one) is some(answer) and @covers(answer.id, other)
}

// The charges that have an answer's id all have the same answer, from the same person.
pub spec fn State.answers_agree(self) -> Bool {
  every one: Text {
    every other: Text {
      if @share_answer(one, other) {
        @answer_to(one) == @answer_to(other) and @saved(one)?.asked_id == @saved(other)?.asked_id
      }
    }
  }
}

// Every charge is filed under the person who is asked about it. `rules` proves that each change
// keeps this true, and `invariants` tests it of the rows that a release starts with.
pub spec fn State.is_valid(self) -> Bool {
  every id: Text { @files_right(id) }
}

spec fn State.files_right(self, id: Text) -> Bool {
  if @charges.row(id) is some(row) { is_filed_right(row) }
}

pub proof fn new_state_is_valid() { claim State {}.is_valid() and State {}.answers_agree() }

// ## How charges may change

// An answer's charges get it together, are booked together, and lose it together.
pub spec fn keeps_answers_whole(before: State, after: State) -> Bool {
  opaque

  if before.answers_agree() {
    after.answers_agree() and every one: Text {
      every other: Text {
        if before.share_answer(one, other) or after.share_answer(one, other) {
          before.answer_to(one) == before.answer_to(other)
            and after.answer_to(one) == after.answer_to(other)
        }
      }
    }
  }
}

pub spec fn State.may_revise(self, by: Actor, filed: Filed) -> Bool {
  @saved(filed.id) is some(was)
    and was.revision == filed.charge.revision
    and rules.all_hold(was, filed.charge, by)
}

pub spec fn follows_rules(before: State, after: State, by: Actor) -> Bool {
  identical(after.people, before.people)
    and identical(after.merchants, before.merchants)
    and every id: Text {
      identical(after.charges.row(id), before.charges.row(id))
        or (before.saved(id) is some(was)
          and after.saved(id) is some(now)
          and now.revision > was.revision
          and after.files_right(id)
          and rules.all_hold(was, now, by))
    }
}

pub spec fn only_adds_fresh(before: State, after: State) -> Bool {
  identical(after.merchants, before.merchants) and every id: Text {
    identical(after.charges.row(id), before.charges.row(id))
      or (before.saved(id) is none
        and after.saved(id) is some(added)
        and rules.starts_fresh(added)
        and after.files_right(id))
  }
}

// A charge that's listed twice is saved as one of the two.
pub spec fn State.has_saved(self, changed: [Filed]) -> Bool {
  every filed in changed {
    any kept in changed {
      kept.id == filed.id and @saved(filed.id) is some(now) and is_next(kept.charge, now)
    }
  }
}

// Whether `now` is `charge` at its next revision.
pub spec fn is_next(charge: Charge, now: Charge) -> Bool {
  now.revision == charge.revision + 1
    and identical(Charge { ..now, revision: charge.revision }, charge)
}

// ## What a change leaves alone

// No charge changes but these.
pub spec fn changes_only_filed(before: State, after: State, changed: [Filed]) -> Bool {
  every id: Text {
    identical(after.saved(id), before.saved(id)) or any filed in changed { filed.id == id }
  }
}

// No charge changes but the ticked ones.
pub spec fn changes_only_ticked(before: State, after: State, ticked: [Version]) -> Bool {
  every id: Text {
    identical(after.saved(id), before.saved(id)) or any version in ticked { version.id == id }
  }
}

// No charge changes but those that an answer covered.
pub spec fn changes_only_covered(before: State, after: State, answer_id: Text) -> Bool {
  every id: Text {
    identical(after.saved(id), before.saved(id)) or before.covers(answer_id, id)
  }
}

// No other charge changes, and no merchant.
pub spec fn changes_only_charge(before: State, after: State, id: Text) -> Bool {
  identical(after.merchants, before.merchants) and every other: Text {
    other == id or identical(after.charges.row(other), before.charges.row(other))
  }
}

// No charge, answer, note or person changes, and no other merchant.
pub spec fn changes_only_merchant(before: State, after: State, id: Text) -> Bool {
  identical(after.charges, before.charges)
    and identical(after.people, before.people)
    and after.merchants.differs_only_at(before.merchants, id)
}
