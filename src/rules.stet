// How a saved charge may change. state_rules.stet holds every edit to these. They're written
// apart from the code that makes the edits, so that one slip can't change both.
import ./answer { Answer }
import ./charge { Charge }

// Whoever is making a change.
pub data Actor { id: Text, is_bookkeeper: Bool }

pub fn starts_fresh(added: Charge) -> Bool {
  added.asked_id == added.details.cardholder_id
    and added.passed_by.is_empty()
    and added.notes.is_empty()
    and added.answer is none
    and added.earlier_answers.is_empty()
    and (added.pasted_as is none or added.pasted_as == added.details)
}

pub fn keeps_what_was_pasted(was: Charge, now: Charge) -> Bool { now.pasted_as == was.pasted_as }

pub fn only_bookkeeper_corrects(was: Charge, now: Charge, by: Actor) -> Bool {
  now.details == was.details or (by.is_bookkeeper and was.answer is none)
}

pub fn only_asked_explains(was: Charge, now: Charge, by: Actor) -> Bool {
  was.answer is not none or now.answer is none or was.asked_id == by.id
}

// An answer is given for a charge as it stands, and then neither of them changes.
pub fn answer_stands(was: Charge, now: Charge) -> Bool {
  answer = now.answer else return true
  now.details == was.details
    and now.asked_id == was.asked_id
    and (was.answer is none or was.answer == Answer { ..answer, is_booked: is_booked(was) })
}

pub fn only_bookkeeper_books(was: Charge, now: Charge, by: Actor) -> Bool {
  is_booked(now) == is_booked(was) or by.is_bookkeeper
}

pub fn only_unbooked_reopens(was: Charge, now: Charge, by: Actor) -> Bool {
  not is_reopened(was, now) or (not is_booked(was) and (was.asked_id == by.id or by.is_bookkeeper))
}

fn is_reopened(was: Charge, now: Charge) -> Bool { was.answer is not none and now.answer is none }

fn is_booked(charge: Charge) -> Bool { charge.answer?.is_booked == true }

pub fn only_holder_moves(was: Charge, now: Charge, by: Actor) -> Bool {
  now.asked_id == was.asked_id or was.asked_id == by.id or by.is_bookkeeper
}

// `passed_by` gains whoever passes a charge on, and never changes in any other way.
pub fn records_passes(was: Charge, now: Charge, by: Actor) -> Bool {
  if not is_pass(was, now, by) { return now.passed_by == was.passed_by }
  now.passed_by.last() == by.id and now.passed_by[..now.passed_by.size - 1] == was.passed_by
}

// A bookkeeper isn't passing a charge on if they typed it under their own name, and it goes to the
// right cardholder when they correct that.
fn is_pass(was: Charge, now: Charge, by: Actor) -> Bool {
  was.asked_id == by.id and now.asked_id != by.id and not follows_card(was, now)
}

fn follows_card(was: Charge, now: Charge) -> Bool {
  was.asked_id == was.details.cardholder_id and now.asked_id == now.details.cardholder_id
}

// Whether a change opens a charge again, or hands it to someone.
pub fn asks_anew(was: Charge, now: Charge) -> Bool {
  is_reopened(was, now) or (now.asked_id != was.asked_id and not follows_card(was, now))
}

pub fn never_returns(was: Charge, now: Charge) -> Bool {
  now.asked_id == was.asked_id or not now.passed_by.has(now.asked_id)
}

// A note is never changed or removed, and a new one bears the name of whoever wrote it.
pub fn keeps_notes(was: Charge, now: Charge, by: Actor) -> Bool {
  if now.notes == was.notes { return true }
  now.notes.last()?.author_id == by.id
    and now.notes[..now.notes.size - 1] == was.notes
    and (was.asked_id == by.id or by.is_bookkeeper)
}

// `earlier_answers` gains each answer that's dropped, with who wrote it and who dropped it, and
// never changes in any other way.
pub fn keeps_dropped_answers(was: Charge, now: Charge, by: Actor) -> Bool {
  if not is_reopened(was, now) { return now.earlier_answers == was.earlier_answers }
  kept = now.earlier_answers.last() else return false
  now.earlier_answers[..now.earlier_answers.size - 1] == was.earlier_answers
    and was.answer == kept.answer
    and kept.writer_id == was.asked_id
    and match kept.ending {
      :taken_back => by.id == was.asked_id
      :sent_back(by_id) => by.id == by_id and by.is_bookkeeper
    }
}

pub spec fn all_hold(was: Charge, now: Charge, by: Actor) -> Bool {
  only_bookkeeper_corrects(was, now, by)
    and only_asked_explains(was, now, by)
    and answer_stands(was, now)
    and only_bookkeeper_books(was, now, by)
    and only_unbooked_reopens(was, now, by)
    and only_holder_moves(was, now, by)
    and records_passes(was, now, by)
    and never_returns(was, now)
    and keeps_notes(was, now, by)
    and keeps_dropped_answers(was, now, by)
    and keeps_what_was_pasted(was, now)
}

// The rules above are enough for what the brief promises. Here `changers[i]` turns `history[i]`
// into the next, and someone hands the charge away at the step `passed_at`. However long the
// history goes on, they're never asked about it again. This doesn't rely on what `passed_by` is
// meant to hold.
pub proof fn passer_is_never_asked_again(history: [Charge], changers: [Actor], passed_at: Int) {
  require history.size == changers.size + 1
  require every i, by in changers { all_hold(history[i], history[i + 1], by) }
  require 0 <= passed_at < changers.size
  require history[passed_at].asked_id == changers[passed_at].id
  require history[passed_at + 1].asked_id != changers[passed_at].id
  require history[passed_at + 1].details == history[passed_at].details

  claim every later in passed_at + 1..history.size {
    history[later].asked_id != changers[passed_at].id
  }

  passer = changers[passed_at].id
  prove every later in passed_at + 1..history.size {
    history[later].passed_by.has(passer) and history[later].asked_id != passer
  }
}

// Nor is an answer ever lost or reworded. If one stands at the step `given_at`, then at every later
// step the charge still says that its writer said it.
pub proof fn answer_is_never_lost(
  history: [Charge],
  changers: [Actor],
  given_at: Int,
  given: Answer,
) {
  require history.size == changers.size + 1
  require every i, by in changers { all_hold(history[i], history[i + 1], by) }
  require 0 <= given_at < history.size and history[given_at].answer == given

  claim every later in given_at..history.size {
    remembers(history[later], history[given_at].asked_id, given)
  }
}

spec fn remembers(charge: Charge, writer_id: Text, given: Answer) -> Bool {
  (charge.answer is some(answer) and charge.asked_id == writer_id and says_same(answer, given))
    or any earlier in charge.earlier_answers {
      earlier.writer_id == writer_id and says_same(earlier.answer, given)
    }
}

spec fn says_same(one: Answer, other: Answer) -> Bool {
  one.id == other.id and one.kind == other.kind and one.text == other.text and one.at == other.at
}
