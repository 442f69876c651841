// These tests break each rule on purpose. The mutations never do, so nothing else would notice if a
// rule were weakened or removed.
import ./answer { Answer, EarlierAnswer, Ending }
import ./catalog { Beginning, MerchantName }
import ./charge { Note }
import ./helpers { details }

// Returns the first rule that stops `user_id` from making this edit, so that one rule can't stand
// in for another that's missing. Kim is the bookkeeper, Di has left, and charges "1" and "2" are
// `first` and `second`.
fn broken_by(
  user_id: Str,
  first: Charge = taxi(),
  second: Charge? = none,
  make_edit: fn(edit State),
) -> Text? {
  var before = State {}
  for id in ["ann", "bo", "cy", "kim"] { before.people.insert(id, Person { name: "Someone" }) }
  before.people.insert("di", Person { name: "Di", has_left: true })
  before.add("1", first)
  if second is some(charge) { before.add("2", charge) }
  broken_from(before, user_id, make_edit)
}

fn broken_from(before: State, user_id: Str, make_edit: fn(edit State)) -> Text? {
  role = if user_id == "kim" { Role.bookkeeper } else { Role.colleague }
  var after = copy before, tx = saved_state.fake_tx(user_id, Moment.epoch(), role.rank())
  make_edit(edit after)
  saved_state.run_rules(before, after, edit tx)
  tx.broken_rule.map(rule => Text(rule.text()))
}

fn is_allowed(user_id: Str, first: Charge = taxi(), make_edit: fn(edit State)) -> Bool {
  broken_by(user_id, first: first, make_edit) is none
}

fn taxi() -> Charge { Charge(details("ann", "Taxi", 12.00)) }

fn explained(text: Str = "Airport") -> Charge {
  Charge { ..taxi(), answer: Answer { id: "a", kind: :business, text, at: Moment.epoch() } }
}

// Returns the charge with its answer dropped.
fn reopened(charge: Charge, ending: Ending) -> Charge {
  answer = charge.answer else panic("it's explained")
  kept = EarlierAnswer { answer, writer_id: charge.asked_id, ending }
  Charge { ..charge, answer: none, earlier_answers: charge.earlier_answers + [kept] }
}

// Who drops Ann's answer, and how.
fn each_dropper() -> (Text, Ending) {
  each<(Text, Ending)>(("ann", :taken_back), ("kim", :sent_back("kim")))
}

fn turn(edit db: State, id: Str, now: Charge) {
  db.charges.put(id, Private(now.asked_id, Charge { ..now, revision: now.revision + 1 }))
}

fn broken_by_turning(user_id: Str, was: Charge, now: Charge) -> Text? {
  broken_by(user_id, first: was, db => turn(edit db, "1", now))
}

fn may_turn(user_id: Str, was: Charge, now: Charge) -> Bool {
  broken_by_turning(user_id, was, now) is none
}

test "only a bookkeeper can change someone else" {
  expect is_allowed(each("ann", "kim"), db => db.people.put("ann", Person { name: "Ann" }))
  expect broken_by("bo", db => db.people.put("ann", Person { name: "Ann" }))
    == "only a bookkeeper can change someone else"
}

test "nobody takes the name of someone else, here or not" {
  rule = "nobody takes the name of someone else, here or not"
  twin = Person { name: each<UserName>(" SOME\u{ad}ONE", "di"), has_left: each(false, true) }
  expect broken_by("kim", db => db.people.put(each("ann", "new"), twin)) == rule

  // Those who already share a name can still leave, or be reminded.
  expect is_allowed("kim", db => db.people.put("ann", Person { name: "Someone", has_left: true }))
  expect is_allowed("kim", db => db.people.put("ann", Person {
    name: "Someone",
    reminded_at: Moment.epoch(),
  }))
}

test "nobody comes back while someone here has their name" {
  has_left = each(false, true)
  var before = State {}
  before.people.insert("first", Person { name: "Dee", has_left: true })
  before.people.insert("second", Person { name: "dee", has_left })
  broken = broken_from(before, "kim", db => db.people.put("first", Person { name: "Dee" }))
  expect if has_left {
    broken is none
  } else {
    broken == "nobody comes back while someone here has their name"
  }
}

test "a reminder is remembered until the next, an hour or more later" {
  rule = "a reminder is remembered until the next, an hour or more later"
  last = Moment.epoch()
  var before = State {}
  before.people.insert("ann", Person { name: "Ann", reminded_at: last })
  (reminded_at, is_fair) =
    each<(Moment?, Bool)>((last, true), (last + 1h, true), (last + 59m, false), (none, false))
  broken =
    broken_from(before, "kim", db => db.people.put("ann", Person { name: "Annie", reminded_at }))
  expect if is_fair { broken is none } else { broken == rule }
}

test "only a bookkeeper can add or delete a charge" {
  rule = "only a bookkeeper can add or delete a charge"
  expect is_allowed("kim", db => db.add("2", taxi()))
  expect is_allowed("kim", db => db.charges.remove("1"))
  expect broken_by("ann", db => db.add("2", taxi())) == rule
  expect broken_by("ann", db => db.charges.remove("1")) == rule
}

test "only an open charge can be added or deleted" {
  rule = "only an open charge can be added or deleted"
  expect broken_by("kim", db => db.add("2", explained())) == rule
  expect broken_by("kim", first: explained(), db => db.charges.remove("1")) == rule
}

test "only a bookkeeper can correct a charge" {
  rule = "only a bookkeeper can correct a charge"
  cheaper = Charge(details("ann", "Taxi", 1.00))
  expect may_turn("kim", taxi(), cheaper)
  expect broken_by_turning("ann", taxi(), cheaper) == rule
  expect broken_by_turning(
    "kim",
    explained(),
    each(cheaper, Charge { ..explained(), details: cheaper.details }),
  ) == rule
}

test "only the person who is asked can explain a charge" {
  expect may_turn("ann", taxi(), explained())
  expect broken_by_turning(each("bo", "kim"), taxi(), explained())
    == "only the person who is asked can explain a charge"
}

test "an answer and what it explains don't change" {
  rule = "an answer and what it explains don't change"
  expect broken_by_turning("kim", Charge(details("kim", "Taxi", 1.00)), Charge {
    ..Charge(details("kim", "Taxi", 99.00)),
    answer: explained().answer,
  }) == rule

  expect broken_by_turning("kim", explained(), Charge { ..explained(), asked_id: "bo" }) == rule
  expect broken_by_turning(each("ann", "kim"), explained(), explained(text: "Station")) == rule
}

test "every change to a charge makes a new revision" {
  expect broken_by("ann", db => db.charges.put("1", Private("ann", explained())))
    == "every change to a charge makes a new revision"
}

fn booked() -> Charge {
  var charge = explained()
  if edit charge.answer is some(answer) { answer.is_booked = true }
  charge
}

test "only a bookkeeper can say what's booked" {
  rule = "only a bookkeeper can say what's booked"
  expect may_turn("kim", explained(), booked()) and may_turn("kim", booked(), explained())
  expect broken_by_turning("ann", each(taxi(), explained()), booked()) == rule
  expect broken_by_turning("ann", booked(), each(explained(), taxi())) == rule
}

test "only its writer or a bookkeeper can drop an answer, until it's booked" {
  rule = "only its writer or a bookkeeper can drop an answer, until it's booked"
  (user_id, ending) = each_dropper()
  expect may_turn(user_id, explained(), reopened(explained(), ending))
  expect broken_by_turning("bo", explained(), reopened(explained(), ending)) == rule
  expect broken_by_turning("kim", booked(), reopened(booked(), :sent_back("kim"))) == rule
}

const memory = "a charge keeps just the answers that were dropped"

test "a dropped answer is kept after the earlier ones, as it was, with who dropped it" {
  once = reopened(explained(text: "Lunch"), :taken_back)
  was = Charge { ..once, answer: explained().answer }
  twice = reopened(was, :taken_back)
  expect may_turn("ann", was, twice)

  (user_id, now) = each(
    ("ann", once),                                // It's lost.
    ("ann", reopened(explained(), :taken_back)),  // The one before it is lost.
    ("ann", Charge { ..twice, earlier_answers: twice.earlier_answers.reversed() }),
    ("ann", reopened(Charge { ..was, answer: explained(text: "Station").answer }, :taken_back)),
    ("ann", Charge { ..reopened(Charge { ..was, asked_id: "bo" }, :taken_back), asked_id: "ann" }),
    ("ann", reopened(was, :sent_back("ann"))),  // She isn't a bookkeeper.
    ("kim", twice),                             // Ann didn't take it back.
    ("kim", reopened(was, :sent_back("cy"))),
  )
  expect broken_by_turning(user_id, was, now) == memory
}

test "no other change removes, rewords or makes up an earlier answer" {
  kept = reopened(explained(), :taken_back)
  (was, now) = each(
    (kept, taxi()),
    (kept, Charge(details("ann", "Taxi", 1.00))),
    (kept, moved_to_bo()),
    (kept, reopened(explained(text: "Station"), :taken_back)),
    (taxi(), kept),
  )
  expect broken_by_turning("kim", was, now) == memory
  expect broken_by_turning("ann", kept, explained()) == memory
  expect is_allowed("kim", first: kept, db => db.charges.remove("1"))
}

// Starts with two charges that are both `was`, and turns those with these ids into `now`.
fn broken_by_turning_pair(user_id: Str, was: Charge, ids: [Str], now: Charge) -> Text? {
  broken_by(user_id, first: was, second: was, db => {
    for id in ids { turn(edit db, id, now) }
  })
}

test "an answer is given or dropped for all of its charges at once" {
  rule = "an answer is given or dropped for all of its charges at once"
  expect broken_by_turning_pair("ann", taxi(), ["1", "2"], explained()) is none
  (user_id, ending) = each_dropper()
  open = reopened(explained(), ending)
  expect broken_by_turning_pair(user_id, explained(), ["1", "2"], open) is none
  expect broken_by_turning_pair(user_id, explained(), [each("1", "2")], open) == rule

  // Nor can a charge join an answer that was given without it.
  expect broken_by("ann", first: explained(), second: taxi(), db => turn(edit db, "2", explained()))
    == rule
}

const agreement = "an answer's charges agree on its words, its writer and whether it's booked"

test "an answer is booked or unbooked as a whole" {
  (was, now) = each((explained(), booked()), (booked(), explained()))
  expect broken_by_turning_pair("kim", was, ["1", "2"], now) is none
  expect broken_by_turning_pair("kim", was, [each("1", "2")], now) == agreement
}

test "an answer's charges have the same words and the same writer" {
  expect broken_by("ann", second: taxi(), db => {
    turn(edit db, "1", explained())
    turn(edit db, "2", explained(text: "Station"))
  }) == agreement

  from_bo = Charge { ..with_bo(), answer: explained().answer }
  expect broken_by("kim", first: explained(), second: from_bo, db => turn(edit db, "2", from_bo))
    == agreement
}

fn with_bo() -> Charge { Charge { ..taxi(), asked_id: "bo", passed_by: ["ann"] } }

fn moved_to_bo() -> Charge { Charge { ..taxi(), asked_id: "bo" } }

test "only a bookkeeper can move someone else's charge" {
  expect may_turn("ann", taxi(), with_bo()) and may_turn("kim", taxi(), moved_to_bo())
  expect broken_by_turning("bo", taxi(), each(with_bo(), moved_to_bo()))
    == "only a bookkeeper can move someone else's charge"
}

test "a charge isn't handed to someone who has left, or reopened for them" {
  rule = "a charge isn't handed to someone who has left, or reopened for them"
  on_her_card = Charge(details("di", "Taxi", 12.00))
  answered = Charge { ..on_her_card, answer: explained().answer }
  expect broken_by_turning("kim", taxi(), Charge { ..taxi(), asked_id: "di" }) == rule
  open = reopened(answered, :sent_back("kim"))
  expect broken_by_turning("kim", answered, open) == rule
  expect may_turn("kim", answered, Charge { ..open, asked_id: "bo" })
  expect may_turn("kim", taxi(), on_her_card)
}

fn noted_by(authors: [Str]) -> Charge {
  notes = authors.map(author_id => Note { author_id, reason: :moved, text: "", at: Moment.epoch() })
  Charge { ..taxi(), notes }
}

test "a note is only added, by its author" {
  expect may_turn("kim", noted_by(["cy"]), noted_by(["cy", "kim"]))
  (user_id, now) = each(
    ("kim", taxi()),                   // One is removed.
    ("kim", noted_by(["kim"])),        // One is replaced.
    ("kim", noted_by(["cy", "ann"])),  // Ann didn't write it.
    ("bo", noted_by(["cy", "bo"])),    // Bo isn't being asked.
  )
  expect broken_by_turning(user_id, noted_by(["cy"]), now) == "a note is only added, by its author"
}

test "a charge remembers how it was pasted" {
  cheaper = details("ann", "Taxi", 1.00)
  pasted = Charge { ..taxi(), pasted_as: taxi().details }
  expect may_turn("kim", pasted, pasted.corrected(cheaper))
  (was, now) = each(
    (pasted, Charge(cheaper)),
    (pasted, Charge { ..Charge(cheaper), pasted_as: cheaper }),
    (taxi(), pasted),
  )
  expect broken_by_turning("kim", was, now) == "a charge remembers how it was pasted"
}

test "a new charge is with its cardholder, and has no past" {
  note = Note { author_id: "bo", reason: :passed, text: "Not mine", at: Moment.epoch() }
  added = each(
    moved_to_bo(),
    Charge { ..taxi(), passed_by: ["bo"] },
    Charge { ..taxi(), notes: [note] },
    Charge { ..taxi(), pasted_as: details("ann", "Taxi", 1.00) },
    reopened(explained(), :taken_back),
  )
  expect broken_by("kim", db => db.add("2", added))
    == "a new charge is with its cardholder, and has no past"
}

test "a charge lists just those who passed it on" {
  (user_id, was, now) = each(
    ("ann", taxi(), moved_to_bo()),    // A pass isn't recorded.
    ("bo", with_bo(), moved_to_bo()),  // One is forgotten.
    ("kim", with_bo(), moved_to_bo()),
    ("kim", taxi(), with_bo()),  // Kim moved it, so Ann didn't pass it on.
    ("ann", taxi(), Charge { ..with_bo(), passed_by: ["ann", "cy"] }),  // Cy never had it.
    ("bo", taxi(), Charge { ..taxi(), passed_by: ["bo"] }),
    ("ann", taxi(), Charge { ..taxi(), passed_by: ["ann"] }),  // Ann is still being asked.
  )
  expect broken_by_turning(user_id, was, now) == "a charge lists just those who passed it on"
}

test "a bookkeeper's correction only hides a pass if the charge follows its card" {
  own = Charge(details("kim", "Taxi", 12.00))
  expect may_turn("kim", own, taxi())
  expect broken_by_turning("kim", each(own, Charge { ..taxi(), asked_id: "kim" }), Charge {
    ..Charge(details("cy", "Taxi", 12.00)),
    asked_id: "bo",
  }) == "a charge lists just those who passed it on"
}

test "a charge never returns to someone who passed it on" {
  (user_id, returned) = each(
    ("bo", Charge { ..taxi(), passed_by: ["ann", "bo"] }),
    ("kim", Charge { ..taxi(), passed_by: ["ann"] }),
  )
  expect broken_by_turning(user_id, with_bo(), returned)
    == "a charge never returns to someone who passed it on"
}

test "no charge is with someone who passed it on, even if it was saved that way" {
  stuck = Charge { ..taxi(), passed_by: ["ann"] }
  expect broken_by_turning("ann", stuck, stuck) == "no charge is with someone who passed it on"
}

test "a charge belongs to one person, who is asked about it" {
  rule = "a charge belongs to one person, who is asked about it"
  expect broken_by("kim", db => db.charges.put("2", Private("bo", taxi()))) == rule
  expect broken_by("kim", db => db.add("2", Charge(details("nobody", "Taxi", 1.00)))) == rule
}

test "a charge's cardholder is on the list of people" {
  expect broken_by_turning("kim", taxi(), Charge {
    ..taxi(),
    details: details("nobody", "Taxi", 12.00),
  }) == "a charge's cardholder is on the list of people"
}

test "nobody who has charges is removed" {
  rule = "nobody who has charges is removed"
  expect is_allowed("kim", first: with_bo(), db => db.people.remove("cy"))
  answered = Charge { ..with_bo(), answer: explained().answer }
  expect broken_by(
    "kim",
    first: each(with_bo(), answered),
    db => db.people.remove(each("ann", "bo")),
  ) == rule
}

fn cabs(beginning: Beginning = "Taxi") -> NamedMerchant {
  NamedMerchant { name: "Cabs", beginnings: [beginning] }
}

test "only a bookkeeper can name merchants" {
  var before = State {}
  before.merchants.insert("m", cabs())
  (user_id, (id, now)) = (
    each("ann", "kim"),
    each<(Text, NamedMerchant?)>(
      ("m", none),
      ("m", cabs("Cab")),
      ("n", NamedMerchant { name: "Uber", beginnings: ["Uber"] }),
    ),
  )
  broken = broken_from(before, user_id, db => {
    if now is some(named) { db.merchants.put(id, named) } else { db.merchants.remove(id) }
  })

  expect if user_id == "kim" {
    broken is none
  } else {
    broken == "only a bookkeeper can name merchants"
  }
}

test "naming a merchant changes no charge" {
  expect broken_by("kim", db => {
    db.merchants.insert("m", cabs())
    turn(edit db, "1", taxi())
  }) == "naming a merchant changes no charge"
}

test "a merchant's beginnings all have letters" {
  expect broken_by("kim", db => db.merchants.insert("m", cabs(each<Beginning>("76", ""))))
    == "a merchant's beginnings all have letters"
}

test "no two merchants have one name, or one beginning" {
  var db = State {}
  db.merchants.insert("m", cabs())
  expect db.merchants.has_conflict("n", NamedMerchant { name: " CABS", beginnings: ["Uber"] })
  expect db.merchants.has_conflict("n", NamedMerchant {
    name: "Uber",
    beginnings: ["U", "TA-XI 2"],
  })

  expect not db.merchants.has_conflict("n", NamedMerchant { name: "Taxi", beginnings: ["Taxis"] })
}

test "there aren't too many merchants" {
  count = each(500, 501)
  broken = broken_by("kim", db => {
    for i in 0..count {
      beginning = Beginning("{Char(0x4e00 + i)}")
      db.merchants.insert("{i}", NamedMerchant {
        name: MerchantName("{i}"),
        beginnings: [beginning],
      })
    }
  })

  expect if count == 500 { broken is none } else { broken == "there aren't too many merchants" }
}
