// What the server saves, and the rules that it follows. Rows are held in memory, and each change is
// synced to a log on disk before the reply is sent.
import time
import server/members
import server/private_rows { Private }
import server/saved_state
import server/store
import ./answer { Answer }
import ./charge { Charge, Filed, Version }
import ./bank_text
import ./catalog { Catalog, NamedMerchant, max_merchants }
import ./chosen_name
import ./roles { Role }
import ./rules { Actor }

// A form shows the message that follows each `where`.
pub type UserName = Text
  where not it.is_blank() and it.char_count() <= 100, "Enter a name of up to 100 characters."

// Someone who has left can't sign in, and their name stays for the sake of their charges.
pub data Person { name: UserName, has_left: Bool = false, reminded_at: Moment? = none }

pub data ChargeIndexes {
  open: store.Index<Text>,              // by whoever still has to explain it
  answer: store.Index<Text>,            // by its answer's id
  unbooked: store.Index<Text>,          // the same, until that answer is booked
  writer: store.Index<Text>,            // by whoever explained it
  day: store.Index<(Text, time.Date)>,  // by cardholder and date

  // The same, as it was pasted, if it has been corrected since.
  pasted_day: store.Index<(Text, time.Date)>,
}

pub ChargeIndexes is store.Indexes<Text, Private<Charge>> {
  fn add_keys(edit self, _id: Text, stored: Private<Charge>) {
    charge = copy stored.read_for_index(@open)
    @day.add((charge.details.cardholder_id, charge.details.date))
    if charge.before_correction() is some(pasted) {
      @pasted_day.add((pasted.cardholder_id, pasted.date))
    }

    if charge.answer is some(answer) {
      @answer.add(answer.id)
      @writer.add(charge.asked_id)
      if not answer.is_booked { @unbooked.add(answer.id) }
    } else {
      @open.add(charge.asked_id)
    }
  }
}

// The store refuses a change that gives two merchants one of these keys.
pub data MerchantIndexes {
  name: store.Index<Text>,
  letters: store.Index<Text>,  // of each beginning
}

pub MerchantIndexes is store.Indexes<Text, NamedMerchant> {
  fn add_keys(edit self, _id: Text, named: NamedMerchant) {
    @name.add_unique(chosen_name.key(named.name))
    for beginning in named.beginnings { @letters.add_unique(bank_text.letters(beginning)) }
  }
}

pub type State {
  // By user id. Everyone may see these.
  pub people: store.Table<Text, Person> = store.Table(),

  // By id. A row's owner is the person who is asked about it.
  pub charges: store.Table<Text, Private<Charge>, store.InMemory, ChargeIndexes> = store.Table(),

  // By id. Only bookkeepers may see the list, or a merchant's beginnings.
  pub merchants: store.Table<Text, NamedMerchant, store.InMemory, MerchantIndexes> = store.Table(),
}

pub State is store.Tables

pub fn State.name_of(self, person_id: Str) -> Text { @people.get(person_id)?.name else "" }

// Everyone else who has this name, here or not.
pub fn State.namesakes(self, name: Str, own_id: Str) -> List<Person> {
  wanted = chosen_name.key(name)
  var found = List<Person>()
  for row in @people.all() {
    other = row.value()
    if row.key() != own_id and chosen_name.key(other.name) == wanted { found.push(other) }
  }

  found
}

pub fn State.catalog(self) -> Catalog { Catalog(@merchants.all().to_list()) }

pub fn State.merchant_name(self, merchant_id: Text) -> Text {
  @merchants.read(merchant_id, named => Text(named.name)) else panic("a catalog's ids are saved")
}

pub fn State.open_count(self, person_id: Text) -> Int {
  @charges.count_by(it => it.open, person_id)
}

// How many charges an answer covers.
pub fn State.covered_count(self, answer_id: Text) -> Int {
  claim every id: Text {
    if @covers(answer_id, id) { result > 0 }
  }

  @charges.count_by(it => it.answer, answer_id)
}

// Whether any charge is on their card, is asked of them, or was explained by them.
pub fn State.has_charges(self, person_id: Text) -> Bool {
  @open_count(person_id) > 0
    or @charges.count_by(it => it.writer, person_id) > 0
    or @charges.all_by(it => it.day).under(person_id).count() > 0
}

pub fn State.add(edit self, id: Str, charge: Charge) {
  @charges.insert(id, Private(charge.asked_id, charge))
}

// Saves changes to some charges, as their next revisions. A caller has to show that each change is
// one that the rules allow `by` to make, and the proofs of `State.rules` rest on that.
pub fn State.revise(edit self, by: Actor, changed: [Filed]) {
  proved require every filed in changed { @may_revise(by, filed) }
  claim follows_rules(old self, self, by)
  claim changes_only_filed(old self, self, changed)
  claim @has_saved(changed)

  spec before = self
  for done, filed in changed {
    invariant follows_rules(before, self, by)
    invariant @has_saved(changed[..done])

    next = Charge { ..filed.charge, revision: filed.charge.revision + 1 }
    @charges.put(filed.id, Private(next.asked_id, next))
  }
}

// ## What the claims say of saved charges

// What's saved under an id. Only a proof can call this, so it can't give a charge away.
pub spec fn State.saved(self, id: Text) -> Charge? {
  if @charges.row(id) is some(row) { some(inside(row)) } else { none }
}

// These are saved charges, just as they're saved, and none is listed twice.
pub spec fn State.are_saved(self, listed: [Filed]) -> Bool {
  listed.all_distinct(filed => filed.id)
    and every filed in listed { identical(@saved(filed.id), some(filed.charge)) }
}

// Who is being asked about a charge. That's none unless it's saved and open.
pub spec fn State.waits_on(self, id: Text) -> Text? {
  if @saved(id) is some(charge) and charge.answer is none { some(charge.asked_id) } else { none }
}

pub spec fn State.answer_to(self, id: Text) -> Answer? { @saved(id)?.answer }

pub spec fn State.covers(self, answer_id: Text, id: Text) -> Bool {
  @answer_to(id) is some(answer) and answer.id == answer_id
}

spec fn State.share_answer(self, one: Text, other: Text) -> Bool {
  @answer_to(one) is some(answer) and @covers(answer.id, other)
}

// The charges that have an answer's id all have the same answer, from the same person.
pub spec fn State.answers_agree(self) -> Bool {
  every one: Text {
    every other: Text {
      if @share_answer(one, other) {
        @answer_to(one) == @answer_to(other) and @saved(one)?.asked_id == @saved(other)?.asked_id
      }
    }
  }
}

// An answer's charges get it together, are booked together, and lose it together.
pub spec fn keeps_answers_whole(before: State, after: State) -> Bool {
  opaque

  if before.answers_agree() {
    after.answers_agree() and every one: Text {
      every other: Text {
        if before.share_answer(one, other) or after.share_answer(one, other) {
          before.answer_to(one) == before.answer_to(other)
            and after.answer_to(one) == after.answer_to(other)
        }
      }
    }
  }
}

pub spec fn State.may_revise(self, by: Actor, filed: Filed) -> Bool {
  @saved(filed.id) is some(was)
    and was.revision == filed.charge.revision
    and rules.all_hold(was, filed.charge, by)
}

pub spec fn follows_rules(before: State, after: State, by: Actor) -> Bool {
  identical(after.people, before.people)
    and identical(after.merchants, before.merchants)
    and every id: Text {
      identical(after.charges.row(id), before.charges.row(id))
        or (before.saved(id) is some(was)
          and after.saved(id) is some(now)
          and now.revision > was.revision
          and after.files_right(id)
          and rules.all_hold(was, now, by))
    }
}

pub spec fn only_adds_fresh(before: State, after: State) -> Bool {
  identical(after.merchants, before.merchants) and every id: Text {
    identical(after.charges.row(id), before.charges.row(id))
      or (before.saved(id) is none
        and after.saved(id) is some(added)
        and rules.starts_fresh(added)
        and after.files_right(id))
  }
}

// A charge that's listed twice is saved as one of the two.
pub spec fn State.has_saved(self, changed: [Filed]) -> Bool {
  every filed in changed {
    any kept in changed {
      kept.id == filed.id and @saved(filed.id) is some(now) and is_next(kept.charge, now)
    }
  }
}

// Whether `now` is `charge` at its next revision.
pub spec fn is_next(charge: Charge, now: Charge) -> Bool {
  now.revision == charge.revision + 1
    and identical(Charge { ..now, revision: charge.revision }, charge)
}

// Every charge is filed under the person who is asked about it. `rules` proves that each change
// keeps this true, and `invariants` tests it of the rows that a release starts with.
pub spec fn State.is_valid(self) -> Bool {
  every id: Text { @files_right(id) }
}

spec fn State.files_right(self, id: Text) -> Bool {
  if @charges.row(id) is some(row) { is_filed_right(row) }
}

pub proof fn new_state_is_valid() { claim State {}.is_valid() and State {}.answers_agree() }

// ## What a change leaves alone

// No charge changes but these.
pub spec fn changes_only_filed(before: State, after: State, changed: [Filed]) -> Bool {
  every id: Text {
    identical(after.saved(id), before.saved(id)) or any filed in changed { filed.id == id }
  }
}

// No charge changes but the ticked ones.
pub spec fn changes_only_ticked(before: State, after: State, ticked: [Version]) -> Bool {
  every id: Text {
    identical(after.saved(id), before.saved(id)) or any version in ticked { version.id == id }
  }
}

// No charge changes but those that an answer covered.
pub spec fn changes_only_covered(before: State, after: State, answer_id: Text) -> Bool {
  every id: Text {
    identical(after.saved(id), before.saved(id)) or before.covers(answer_id, id)
  }
}

// No other charge changes, and no merchant.
pub spec fn changes_only_charge(before: State, after: State, id: Text) -> Bool {
  identical(after.merchants, before.merchants) and every other: Text {
    other == id or identical(after.charges.row(other), before.charges.row(other))
  }
}

// No charge, answer, note or person changes, and no other merchant.
pub spec fn changes_only_merchant(before: State, after: State, id: Text) -> Bool {
  identical(after.charges, before.charges)
    and identical(after.people, before.people)
    and after.merchants.differs_only_at(before.merchants, id)
}

// ## The store, and its rules

pub const database = saved_state.Database<State>.new()

// Users sign in with an email address that they've shown is theirs. Their session is in a cookie.
pub const store_options: saved_state.Options = saved_state.Options {
  members: members.Options {
    token_transport: :cookie,
    names: :confirmed_emails,
    // This lets an admin who leaves be removed by another.
    top_role: Role.admin.rank(),
  },
}

pub State is saved_state.Stored {
  keeps_members = true
  keeps_jobs = true
  staff_role = Role.bookkeeper.rank()  // The lowest rank for an export that takes `Staff`.

  // This runs after every change. If a rule is broken, nothing is saved.
  fn rules(before: State, after: State, edit tx: saved_state.Tx) {
    State { people, charges, merchants } = after
    by = Actor { id: tx.user_id, is_bookkeeper: tx.role >= Role.bookkeeper.rank() }

    only_own_name = people.all_changes(before.people, (id, _, _) => id == tx.user_id)
    tx.guard_rule("only a bookkeeper can change someone else", only_own_name or by.is_bookkeeper)

    // These aren't invariants, since an earlier release may have saved two people with one name.
    names_differ = people.all_changes(before.people, (id, was, now) => {
      person = now else return true
      was?.name == person.name or after.namesakes(person.name, id).is_empty()
    })

    tx.guard_rule("nobody takes the name of someone else, here or not", names_differ)

    return_alone = people.all_changes(before.people, (id, was, now) => {
      person = now else return true
      is_back = was?.has_left == true and not person.has_left
      not is_back or after.namesakes(person.name, id).all(other => other.has_left)
    })

    tx.guard_rule("nobody comes back while someone here has their name", return_alone)

    are_spaced = people.all_changes(before.people, (_, was, now) => {
      (some(last), some(person)) = (was?.reminded_at, now) else return true
      person.reminded_at is some(latest) and (latest == last or latest >= last + 1h)
    })

    tx.guard_rule("a reminder is remembered until the next, an hour or more later", are_spaced)

    same_merchants = merchants.all_changes(before.merchants, (_, was, now) => was == now)
    kept_namer =
      tx.keeps_rule("only a bookkeeper can name merchants", same_merchants or by.is_bookkeeper)
    proved require kept_namer

    only_regroups =
      same_merchants or charges.all_changes(before.charges, (_, was, now) => was == now)
    kept_charges = tx.keeps_rule("naming a merchant changes no charge", only_regroups)
    proved require kept_charges

    none_entered =
      charges.all_changes(before.charges, (_, was, now) => { (was is none) == (now is none) })

    kept_entry = tx.keeps_rule(
      "only a bookkeeper can add or delete a charge",
      by.is_bookkeeper or none_entered,
    )
    proved require kept_entry

    come_and_go_open = charges.all_changes(before.charges, (_, old_row, new_row) => {
      match (old_row, new_row) {
        (none, some(row)) | (some(row), none) => inside(row).answer is none
        else => true
      }
    })

    kept_open = tx.keeps_rule("only an open charge can be added or deleted", come_and_go_open)
    proved require kept_open

    start_fresh = charges.all_changes(before.charges, (_, old_row, new_row) => {
      (none, some(row)) = (old_row, new_row) else return true
      rules.starts_fresh(inside(row))
    })

    kept_fresh = tx.keeps_rule("a new charge is with its cardholder, and has no past", start_fresh)
    proved require kept_fresh

    right_corrector =
      after.all_edits(before, (was, now) => rules.only_bookkeeper_corrects(was, now, by))

    kept_corrector = tx.keeps_rule("only a bookkeeper can correct a charge", right_corrector)
    proved require kept_corrector

    right_writer = after.all_edits(before, (was, now) => rules.only_asked_explains(was, now, by))

    kept_writer = tx.keeps_rule("only the person who is asked can explain a charge", right_writer)
    proved require kept_writer

    answers_stand = after.all_edits(before, rules.answer_stands)
    kept_answers = tx.keeps_rule("an answer and what it explains don't change", answers_stand)
    proved require kept_answers

    right_booker = after.all_edits(before, (was, now) => rules.only_bookkeeper_books(was, now, by))
    kept_booker = tx.keeps_rule("only a bookkeeper can say what's booked", right_booker)
    proved require kept_booker

    right_reopener =
      after.all_edits(before, (was, now) => rules.only_unbooked_reopens(was, now, by))

    kept_reopener = tx.keeps_rule(
      "only its writer or a bookkeeper can drop an answer, until it's booked",
      right_reopener,
    )
    proved require kept_reopener

    right_mover = after.all_edits(before, (was, now) => rules.only_holder_moves(was, now, by))

    kept_mover = tx.keeps_rule("only a bookkeeper can move someone else's charge", right_mover)
    proved require kept_mover

    right_passers = after.all_edits(before, (was, now) => rules.records_passes(was, now, by))
    kept_passers = tx.keeps_rule("a charge lists just those who passed it on", right_passers)
    proved require kept_passers

    no_return = after.all_edits(before, rules.never_returns)
    kept_no_return = tx.keeps_rule("a charge never returns to someone who passed it on", no_return)
    proved require kept_no_return

    right_notes = after.all_edits(before, (was, now) => rules.keeps_notes(was, now, by))
    kept_notes = tx.keeps_rule("a note is only added, by its author", right_notes)
    proved require kept_notes

    none_lost = after.all_edits(before, (was, now) => rules.keeps_dropped_answers(was, now, by))
    kept_dropped = tx.keeps_rule("a charge keeps just the answers that were dropped", none_lost)
    proved require kept_dropped

    remember_paste = after.all_edits(before, rules.keeps_what_was_pasted)
    kept_paste = tx.keeps_rule("a charge remembers how it was pasted", remember_paste)
    proved require kept_paste

    can_answer = after.all_edits(before, (was, now) => {
      not rules.asks_anew(was, now) or people.get(now.asked_id)?.has_left != true
    })

    tx.guard_rule("a charge isn't handed to someone who has left, or reopened for them", can_answer)

    // A screen that's out of date is recognized by its revisions.
    revised = after.all_edits(before, (was, now) => now == was or now.revision > was.revision)
    kept_revisions = tx.keeps_rule("every change to a charge makes a new revision", revised)
    proved require kept_revisions

    // The index finds an answer's other charges without reading them.
    come_and_go_whole = after.all_edits(before, (was, now) => match (was.answer, now.answer) {
      (none, some(given)) => before.covered_count(given.id) == 0
      (some(dropped), none) => after.covered_count(dropped.id) == 0
      else => true
    })

    tx.guard_rule("an answer is given or dropped for all of its charges at once", come_and_go_whole)

    if not tx.skips_proof {
      proved require keeps_answers_whole(before, after)
      proved require if before.is_valid() { after.is_valid() }
    }
  }

  // These are true of every row, whichever release saved it. The first and the last keep an open
  // charge from being left out of everyone's questions.
  fn invariants(before: State, after: State, edit checks: saved_state.Checks) {
    State { people, charges, merchants } = after

    filed_right = charges.all_changes(before.charges, (_, _, new_row) => {
      row = new_row else return true
      is_filed_right(row) and people.has(row.owner)
    })

    checks.guard_rule("a charge belongs to one person, who is asked about it", filed_right)

    has_cardholder = charges.all_new_values(
      before.charges,
      row => inside(row).details.cardholder_id,
      id => people.has(id),
    )
    checks.guard_rule("a charge's cardholder is on the list of people", has_cardholder)

    not_with_passer = charges.all_changes(before.charges, (_, _, new_row) => {
      charge = inside(new_row else return true)
      not charge.passed_by.has(charge.asked_id)
    })

    checks.guard_rule("no charge is with someone who passed it on", not_with_passer)

    copies_agree = charges.all_changes(before.charges, (_, _, new_row) => {
      after.agrees_with_answer(inside(new_row else return true))
    })

    checks.guard_rule(
      "an answer's charges agree on its words, its writer and whether it's booked",
      copies_agree,
    )

    none_stranded = people.all_changes(before.people, (id, _, person) => {
      person is not none or not after.has_charges(id)
    })

    checks.guard_rule("nobody who has charges is removed", none_stranded)

    have_letters = merchants.all_changes(before.merchants, (_, _, new_row) => {
      named = new_row else return true
      named.beginnings.all(beginning => not bank_text.letters(beginning).is_empty())
    })

    checks.guard_rule("a merchant's beginnings all have letters", have_letters)
    checks.guard_rule("there aren't too many merchants", merchants.size() <= max_merchants)
  }
}

// Tests each charge that was there before a change and is still there after it.
fn State.all_edits(self, before: State, rule: fn(Charge, Charge) -> Bool) -> Bool {
  @charges.all_changes(before.charges, (_, old_row, new_row) => {
    (some(was), some(now)) = (old_row, new_row) else return true
    rule(inside(was), inside(now))
  })
}

// Compares a charge with the first that its answer covers. A change may have left others alone, so
// it also counts how many of them are booked.
fn State.agrees_with_answer(self, charge: Charge) -> Bool {
  answer = charge.answer else return true
  unbooked_count = if answer.is_booked { 0 } else { @covered_count(answer.id) }
  @charges.count_by(it => it.unbooked, answer.id) == unbooked_count
    and @charges.all_with_key(it => it.answer, answer.id).limit(1).values().all(row => {
      first = inside(row)
      first.answer == answer and first.asked_id == charge.asked_id
    })
}

// The rules have to see every charge. No other module can call this.
fn inside(stored: Private<Charge>) -> Charge {
  claim never panics

  stored.read(private_rows.read_as(stored.owner)) else never
}

fn is_filed_right(row: Private<Charge>) -> Bool { row.owner == inside(row).asked_id }
