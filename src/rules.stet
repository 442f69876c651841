// How a saved charge may change. `State.rules` holds every edit to these. They're written apart
// from the code that makes the edits, so that one slip can't change both.
import ./answer { Answer }
import ./charge { Charge }

// A screen that's out of date is recognized by its revisions.
pub fn is_new_revision(was: Charge, now: Charge) -> Bool {
  now == was or now.revision > was.revision
}

pub fn is_corrected_by_who_may(was: Charge, now: Charge, is_bookkeeper: Bool) -> Bool {
  now.details == was.details or (is_bookkeeper and was.answer is none)
}

pub fn is_explained_by_who_was_asked(was: Charge, now: Charge, user_id: Str) -> Bool {
  was.answer is not none or now.answer is none or was.asked_id == user_id
}

// An answer is given for a charge as it stands, and then neither of them changes.
pub fn keeps_what_was_explained(was: Charge, now: Charge) -> Bool {
  answer = now.answer else return true
  now.details == was.details
    and now.asked_id == was.asked_id
    and (was.answer is none or was.answer == Answer { ..answer, is_booked: is_booked(was) })
}

pub fn is_booked_by_who_may(was: Charge, now: Charge, is_bookkeeper: Bool) -> Bool {
  is_booked(now) == is_booked(was) or is_bookkeeper
}

pub fn is_reopened_by_who_may(was: Charge, now: Charge, user_id: Str, is_bookkeeper: Bool) -> Bool {
  is_reopened = was.answer is not none and now.answer is none
  not is_reopened or (not is_booked(was) and (was.asked_id == user_id or is_bookkeeper))
}

fn is_booked(charge: Charge) -> Bool { charge.answer?.is_booked == true }

pub fn is_moved_by_who_may(was: Charge, now: Charge, user_id: Str, is_bookkeeper: Bool) -> Bool {
  now.asked_id == was.asked_id or was.asked_id == user_id or is_bookkeeper
}

// Whoever passes a charge on is remembered for good, and it's never asked of any of them. A
// bookkeeper who corrects a charge that was typed under their own name isn't passing it on.
pub fn never_returns(was: Charge, now: Charge, user_id: Str) -> Bool {
  is_passed = was.asked_id == user_id
    and now.asked_id != user_id
    and now.details.cardholder_id == was.details.cardholder_id
  (not is_passed or now.passed_by.has(user_id))
    and was.passed_by.all(id => now.passed_by.has(id))
    and (now.asked_id == was.asked_id or not now.passed_by.has(now.asked_id))
}
