// These tests break each rule on purpose. The mutations never do, so nothing else would notice if a
// rule were weakened or removed.
import ./helpers { details }

// Returns whether the rules let `user_id` make this edit. Kim is the bookkeeper, and Ann is being
// asked about charge "1".
fn is_allowed(user_id: Str, make_edit: fn(edit State)) -> Bool {
  var before = State {}
  for id in ["ann", "bo", "kim"] { before.people.insert(id, Person { name: "Someone" }) }
  before.save("1", taxi())
  role = if user_id == "kim" { Role.bookkeeper } else { Role.colleague }
  var after = copy before, tx = saved_state.fake_tx(user_id, Moment.epoch(), role.rank())
  make_edit(edit after)
  saved_state.run_rules(before, after, edit tx)
  tx.broken_rule is none
}

fn taxi() -> Charge { Charge(details("ann", "Taxi", 12.00)) }

test "only a bookkeeper can change someone else" {
  expect is_allowed(each("ann", "kim"), db => db.people.put("ann", Person { name: "Ann" }))
  expect not is_allowed("bo", db => db.people.put("ann", Person { name: "Ann" }))
}

test "only a bookkeeper can add or delete a charge" {
  expect is_allowed("kim", db => db.save("2", taxi()))
  expect is_allowed("kim", db => db.charges.remove("1"))
  expect not is_allowed("ann", db => db.save("2", taxi()))
  expect not is_allowed("ann", db => db.charges.remove("1"))
}
