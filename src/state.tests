// These tests break each rule on purpose. The mutations never do, so nothing else would notice if a
// rule were weakened or removed.
import ./answer { Answer }
import ./helpers { details }

// Returns whether the rules let `user_id` make this edit. Kim is the bookkeeper, and charge "1" is
// `first`.
fn is_allowed(user_id: Str, first: Charge = taxi(), make_edit: fn(edit State)) -> Bool {
  var before = State {}
  for id in ["ann", "bo", "cy", "kim"] { before.people.insert(id, Person { name: "Someone" }) }
  before.add("1", first)
  role = if user_id == "kim" { Role.bookkeeper } else { Role.colleague }
  var after = copy before, tx = saved_state.fake_tx(user_id, Moment.epoch(), role.rank())
  make_edit(edit after)
  saved_state.run_rules(before, after, edit tx)
  tx.broken_rule is none
}

fn taxi() -> Charge { Charge(details("ann", "Taxi", 12.00)) }

fn explained(text: Str = "Airport") -> Charge {
  Charge { ..taxi(), answer: Answer { id: "a", kind: :business, text, at: Moment.epoch() } }
}

fn may_turn(user_id: Str, was: Charge, now: Charge) -> Bool {
  is_allowed(user_id, first: was, db => db.charges.put("1", Private(now.asked_id, Charge {
    ..now,
    revision: was.revision + 1,
  })))
}

test "only a bookkeeper can change someone else" {
  expect is_allowed(each("ann", "kim"), db => db.people.put("ann", Person { name: "Ann" }))
  expect not is_allowed("bo", db => db.people.put("ann", Person { name: "Ann" }))
}

test "only a bookkeeper can add or delete a charge" {
  expect is_allowed("kim", db => db.add("2", taxi()))
  expect is_allowed("kim", db => db.charges.remove("1"))
  expect not is_allowed("ann", db => db.add("2", taxi()))
  expect not is_allowed("ann", db => db.charges.remove("1"))
}

test "only an open charge can be added or deleted" {
  expect not is_allowed("kim", db => db.add("2", explained()))
  expect not is_allowed("kim", first: explained(), db => db.charges.remove("1"))
}

test "only a bookkeeper can correct a charge" {
  cheaper = Charge(details("ann", "Taxi", 1.00))
  expect may_turn("kim", taxi(), cheaper)
  expect not may_turn("ann", taxi(), cheaper)
}

test "only the person who is asked can explain a charge" {
  expect may_turn("ann", taxi(), explained())
  expect not may_turn(each("bo", "kim"), taxi(), explained())
}

test "an answer and what it explains don't change" {
  dearer = Charge { ..explained(), details: details("ann", "Taxi", 99.00) }
  expect not may_turn("kim", explained(), dearer)
  expect not may_turn("kim", explained(), Charge { ..explained(), asked_id: "bo" })
  expect not may_turn(each("ann", "kim"), explained(), explained(text: "Station"))
}

test "every change to a charge makes a new revision" {
  expect not is_allowed("ann", db => db.charges.put("1", Private("ann", explained())))
}

fn booked() -> Charge {
  var charge = explained()
  if edit charge.answer is some(answer) { answer.is_booked = true }
  charge
}

test "only a bookkeeper can say what's booked" {
  expect may_turn("kim", explained(), booked()) and may_turn("kim", booked(), explained())
  expect not may_turn("ann", each(taxi(), explained()), booked())
  expect not may_turn("ann", booked(), explained())
}

test "only its writer or a bookkeeper can drop an answer, until it's booked" {
  expect may_turn(each("ann", "kim"), explained(), taxi())
  expect not may_turn("bo", explained(), taxi())
  expect not may_turn(each("ann", "kim"), booked(), taxi())
}

fn with_bo() -> Charge { Charge { ..taxi(), asked_id: "bo", passed_by: ["ann"] } }

test "only a bookkeeper can move someone else's charge" {
  expect may_turn(each("ann", "kim"), taxi(), with_bo())
  expect not may_turn("bo", taxi(), with_bo())
}

test "a charge never returns to someone who passed it on" {
  unrecorded = Charge { ..with_bo(), passed_by: [] }
  expect not may_turn("ann", taxi(), unrecorded)
  expect not may_turn(each("bo", "kim"), with_bo(), unrecorded)

  returned = Charge { ..taxi(), passed_by: ["ann", "bo"] }
  expect not may_turn(each("bo", "kim"), with_bo(), returned)
}

test "a charge belongs to one person, who is asked about it" {
  expect not is_allowed("kim", db => db.charges.put("2", Private("bo", taxi())))
  expect not is_allowed("kim", db => db.add("2", Charge(details("nobody", "Taxi", 1.00))))
}

test "nobody who has charges is removed" {
  expect is_allowed("kim", first: with_bo(), db => db.people.remove("cy"))
  expect not is_allowed("kim", first: with_bo(), db => db.people.remove(each("ann", "bo")))
}
