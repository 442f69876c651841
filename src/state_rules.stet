// The rules that every change to saved data follows, whichever route or job makes it. Each is
// tested as the change is made, and if one is broken, nothing is saved.
//
// A `keeps_rule` is also proved: its `proved require` has `stet prove` show that no route can break
// it. Those are the rules that compare a charge or a merchant with what it was, which the brief's
// promises rest on. A `guard_rule` isn't proved, and a comment beside it says why.
part of state

pub State is saved_state.Stored {
  keeps_members = true
  keeps_jobs = true
  staff_role = Role.bookkeeper.rank()  // The lowest rank for an export that takes `Staff`.

  fn rules(before: State, after: State, edit tx: saved_state.Tx) {
    State { people: _, charges: _, merchants: _ } = after  // A new table needs rules too.
    by = Actor { id: tx.user_id, is_bookkeeper: tx.role >= Role.bookkeeper.rank() }
    check_people(before, after, by, edit tx)
    check_merchants(before, after, by, edit tx)
    check_entering(before, after, by, edit tx)
    check_answers(before, after, by, edit tx)
    check_passing(before, after, by, edit tx)
    check_revisions(before, after, edit tx)

    if not tx.skips_proof {
      proved require keeps_answers_whole(before, after)
      proved require if before.is_valid() { after.is_valid() }
    }
  }

  // These are true of every row, whichever release saved it, so a new release tests them as it
  // starts. They're all guarded, since a proof can't know what another release has saved.
  fn invariants(before: State, after: State, edit checks: saved_state.Checks) {
    State { people: _, charges: _, merchants: _ } = after
    check_saved_charges(before, after, edit checks)
    check_saved_people(before, after, edit checks)
    check_saved_merchants(before, after, edit checks)
  }
}

// ## People

// These are only guarded, since no claim about charges rests on them. The two about names also go
// through everyone, in a loop that no claim describes.
fn check_people(before: State, after: State, by: Actor, edit tx: saved_state.Tx) {
  changes_only_self = after.people.all_changes(before.people, (id, _, _) => id == by.id)
  tx.guard_rule("only a bookkeeper can change someone else", changes_only_self or by.is_bookkeeper)

  // These two aren't invariants, since an earlier release may have saved two people with one name.
  new_names_are_free = after.people.all_changes(before.people, (id, was, now) => {
    person = now else return true
    was?.name == person.name or after.namesakes(person.name, id).is_empty()
  })

  tx.guard_rule("nobody takes the name of someone else, here or not", new_names_are_free)

  none_returns_to_namesake = after.people.all_changes(before.people, (id, was, now) => {
    person = now else return true
    is_back = was?.has_left == true and not person.has_left
    not is_back or after.namesakes(person.name, id).all(other => other.has_left)
  })

  tx.guard_rule("nobody comes back while someone here has their name", none_returns_to_namesake)

  reminders_are_spaced = after.people.all_changes(before.people, (_, was, now) => {
    (some(last), some(person)) = (was?.reminded_at, now) else return true
    person.reminded_at is some(latest) and (latest == last or latest >= last + 1h)
  })

  tx.guard_rule(
    "a reminder is remembered until the next, an hour or more later",
    reminders_are_spaced,
  )
}

fn check_saved_people(before: State, after: State, edit checks: saved_state.Checks) {
  // Their open charges would be left out of everyone's questions.
  none_stranded = after.people.all_changes(before.people, (id, _, person) => {
    person is not none or not after.has_charges(id)
  })

  checks.guard_rule("nobody who has charges is removed", none_stranded)
}

// ## Named merchants

fn check_merchants(before: State, after: State, by: Actor, edit tx: saved_state.Tx) {
  same_merchants = after.merchants.all_changes(before.merchants, (_, was, now) => was == now)
  only_bookkeeper_names =
    tx.keeps_rule("only a bookkeeper can name merchants", same_merchants or by.is_bookkeeper)
  proved require only_bookkeeper_names

  naming_only_regroups = tx.keeps_rule(
    "naming a merchant changes no charge",
    same_merchants or after.charges.all_changes(before.charges, (_, was, now) => was == now),
  )
  proved require naming_only_regroups
}

// `MerchantIndexes` keeps two from having one name or one beginning.
fn check_saved_merchants(before: State, after: State, edit checks: saved_state.Checks) {
  have_letters = after.merchants.all_changes(before.merchants, (_, _, new_row) => {
    named = new_row else return true
    named.beginnings.all(beginning => not bank_text.letters(beginning).is_empty())
  })

  checks.guard_rule("a merchant's beginnings all have letters", have_letters)
  checks.guard_rule("there aren't too many merchants", after.merchants.size() <= max_merchants)
}

// ## Adding, correcting and deleting charges

fn check_entering(before: State, after: State, by: Actor, edit tx: saved_state.Tx) {
  none_added_or_deleted =
    after.charges.all_changes(before.charges, (_, was, now) => { (was is none) == (now is none) })

  only_bookkeeper_adds_or_deletes = tx.keeps_rule(
    "only a bookkeeper can add or delete a charge",
    by.is_bookkeeper or none_added_or_deleted,
  )
  proved require only_bookkeeper_adds_or_deletes

  only_open_are_added_or_deleted = tx.keeps_rule(
    "only an open charge can be added or deleted",
    after.charges.all_changes(before.charges, (_, old_row, new_row) => {
      match (old_row, new_row) {
        (none, some(row)) | (some(row), none) => inside(row).answer is none
        else => true
      }
    }),
  )
  proved require only_open_are_added_or_deleted

  starts_fresh = tx.keeps_rule(
    "a new charge is with its cardholder, and has no past",
    after.charges.all_changes(before.charges, (_, old_row, new_row) => {
      (none, some(row)) = (old_row, new_row) else return true
      rules.starts_fresh(inside(row))
    }),
  )
  proved require starts_fresh

  only_bookkeeper_corrects = tx.keeps_rule(
    "only a bookkeeper can correct a charge",
    after.all_edits(before, (was, now) => rules.only_bookkeeper_corrects(was, now, by)),
  )
  proved require only_bookkeeper_corrects

  keeps_what_was_pasted = tx.keeps_rule(
    "a charge remembers how it was pasted",
    after.all_edits(before, rules.keeps_what_was_pasted),
  )
  proved require keeps_what_was_pasted
}

// ## Answers

fn check_answers(before: State, after: State, by: Actor, edit tx: saved_state.Tx) {
  only_asked_explains = tx.keeps_rule(
    "only the person who is asked can explain a charge",
    after.all_edits(before, (was, now) => rules.only_asked_explains(was, now, by)),
  )
  proved require only_asked_explains

  answer_stands = tx.keeps_rule(
    "an answer and what it explains don't change",
    after.all_edits(before, rules.answer_stands),
  )
  proved require answer_stands

  only_bookkeeper_books = tx.keeps_rule(
    "only a bookkeeper can say what's booked",
    after.all_edits(before, (was, now) => rules.only_bookkeeper_books(was, now, by)),
  )
  proved require only_bookkeeper_books

  only_unbooked_reopens = tx.keeps_rule(
    "only its writer or a bookkeeper can drop an answer, until it's booked",
    after.all_edits(before, (was, now) => rules.only_unbooked_reopens(was, now, by)),
  )
  proved require only_unbooked_reopens

  keeps_dropped_answers = tx.keeps_rule(
    "a charge keeps just the answers that were dropped",
    after.all_edits(before, (was, now) => rules.keeps_dropped_answers(was, now, by)),
  )
  proved require keeps_dropped_answers

  // This counts an answer's other charges by their index, to save reading them. The mutations claim
  // nothing of those counts, so it's guarded, and `keeps_answers_whole` is proved in its place.
  answers_are_whole = after.all_edits(before, (was, now) => match (was.answer, now.answer) {
    (none, some(given)) => before.covered_count(given.id) == 0
    (some(dropped), none) => after.covered_count(dropped.id) == 0
    else => true
  })

  tx.guard_rule("an answer is given or dropped for all of its charges at once", answers_are_whole)
}

// ## Passing charges on

fn check_passing(before: State, after: State, by: Actor, edit tx: saved_state.Tx) {
  only_holder_moves = tx.keeps_rule(
    "only a bookkeeper can move someone else's charge",
    after.all_edits(before, (was, now) => rules.only_holder_moves(was, now, by)),
  )
  proved require only_holder_moves

  records_passes = tx.keeps_rule(
    "a charge lists just those who passed it on",
    after.all_edits(before, (was, now) => rules.records_passes(was, now, by)),
  )
  proved require records_passes

  never_returns = tx.keeps_rule(
    "a charge never returns to someone who passed it on",
    after.all_edits(before, rules.never_returns),
  )
  proved require never_returns

  keeps_notes = tx.keeps_rule(
    "a note is only added, by its author",
    after.all_edits(before, (was, now) => rules.keeps_notes(was, now, by)),
  )
  proved require keeps_notes

  // This is guarded, since it rests on something that no proof is told: whoever takes an answer
  // back has signed in, and so hasn't left.
  receivers_are_here = after.all_edits(before, (was, now) => {
    not rules.asks_anew(was, now) or after.people.get(now.asked_id)?.has_left != true
  })

  tx.guard_rule(
    "a charge isn't handed to someone who has left, or reopened for them",
    receivers_are_here,
  )
}

// ## Every charge

// A screen that's out of date is recognized by its revisions.
fn check_revisions(before: State, after: State, edit tx: saved_state.Tx) {
  changes_are_revisions = tx.keeps_rule(
    "every change to a charge makes a new revision",
    after.all_edits(before, (was, now) => now == was or now.revision > was.revision),
  )
  proved require changes_are_revisions
}

fn check_saved_charges(before: State, after: State, edit checks: saved_state.Checks) {
  // One that's filed wrongly would be left out of everyone's questions.
  filed_right = after.charges.all_changes(before.charges, (_, _, new_row) => {
    row = new_row else return true
    is_filed_right(row) and after.people.has(row.owner)
  })

  checks.guard_rule("a charge belongs to one person, who is asked about it", filed_right)

  has_cardholder = after.charges.all_new_values(
    before.charges,
    row => inside(row).details.cardholder_id,
    id => after.people.has(id),
  )
  checks.guard_rule("a charge's cardholder is on the list of people", has_cardholder)

  not_with_passer = after.charges.all_changes(before.charges, (_, _, new_row) => {
    charge = inside(new_row else return true)
    not charge.passed_by.has(charge.asked_id)
  })

  checks.guard_rule("no charge is with someone who passed it on", not_with_passer)

  copies_agree = after.charges.all_changes(before.charges, (_, _, new_row) => {
    after.agrees_with_answer(inside(new_row else return true))
  })

  checks.guard_rule(
    "an answer's charges agree on its words, its writer and whether it's booked",
    copies_agree,
  )
}

// ## What the rules share

// Tests each charge that was there before a change and is still there after it.
fn State.all_edits(self, before: State, rule: fn(Charge, Charge) -> Bool) -> Bool {
  @charges.all_changes(before.charges, (_, old_row, new_row) => {
    (some(was), some(now)) = (old_row, new_row) else return true
    rule(inside(was), inside(now))
  })
}

// Compares a charge with the first that its answer covers. A change may have left others alone, so
// it also counts how many of them are booked.
fn State.agrees_with_answer(self, charge: Charge) -> Bool {
  answer = charge.answer else return true
  unbooked_count = if answer.is_booked { 0 } else { @covered_count(answer.id) }
  @charges.count_by(it => it.unbooked, answer.id) == unbooked_count
    and @charges.all_with_key(it => it.answer, answer.id).limit(1).values().all(row => {
      first = inside(row)
      first.answer == answer and first.asked_id == charge.asked_id
    })
}

// The rules have to see every charge. No other module can call this.
fn inside(stored: Private<Charge>) -> Charge {
  claim never panics

  stored.read(private_rows.read_as(stored.owner)) else never
}

fn is_filed_right(row: Private<Charge>) -> Bool { row.owner == inside(row).asked_id }
