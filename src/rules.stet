// How a saved charge may change. `State.rules` holds every edit to these. They're written apart
// from the code that makes the edits, so that one slip can't change both.
import ./answer { Answer }
import ./charge { Charge }

// Whoever is making a change.
pub data Actor { id: Text, is_bookkeeper: Bool }

pub fn only_bookkeeper_corrects(was: Charge, now: Charge, by: Actor) -> Bool {
  now.details == was.details or (by.is_bookkeeper and was.answer is none)
}

pub fn only_asked_explains(was: Charge, now: Charge, by: Actor) -> Bool {
  was.answer is not none or now.answer is none or was.asked_id == by.id
}

// An answer is given for a charge as it stands, and then neither of them changes.
pub fn answer_stands(was: Charge, now: Charge) -> Bool {
  answer = now.answer else return true
  now.details == was.details
    and now.asked_id == was.asked_id
    and (was.answer is none or was.answer == Answer { ..answer, is_booked: is_booked(was) })
}

pub fn only_bookkeeper_books(was: Charge, now: Charge, by: Actor) -> Bool {
  is_booked(now) == is_booked(was) or by.is_bookkeeper
}

pub fn only_unbooked_reopens(was: Charge, now: Charge, by: Actor) -> Bool {
  is_reopened = was.answer is not none and now.answer is none
  not is_reopened or (not is_booked(was) and (was.asked_id == by.id or by.is_bookkeeper))
}

fn is_booked(charge: Charge) -> Bool { charge.answer?.is_booked == true }

pub fn only_holder_moves(was: Charge, now: Charge, by: Actor) -> Bool {
  now.asked_id == was.asked_id or was.asked_id == by.id or by.is_bookkeeper
}

// Whoever passes a charge on is remembered for good, and it's never asked of any of them. A
// bookkeeper who corrects a charge that was typed under their own name isn't passing it on.
pub fn never_returns(was: Charge, now: Charge, by: Actor) -> Bool {
  is_passed = was.asked_id == by.id
    and now.asked_id != by.id
    and now.details.cardholder_id == was.details.cardholder_id
  (not is_passed or now.passed_by.has(by.id))
    and was.passed_by.all(id => now.passed_by.has(id))
    and (now.asked_id == was.asked_id or not now.passed_by.has(now.asked_id))
}

pub spec fn all_hold(was: Charge, now: Charge, by: Actor) -> Bool {
  only_bookkeeper_corrects(was, now, by)
    and only_asked_explains(was, now, by)
    and answer_stands(was, now)
    and only_bookkeeper_books(was, now, by)
    and only_unbooked_reopens(was, now, by)
    and only_holder_moves(was, now, by)
    and never_returns(was, now, by)
}
