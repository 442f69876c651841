// What the server saves. Rows are held in memory, and each change is synced to a log on disk before
// the reply is sent. state_rules.stet has the rules that each change follows, and state_specs.stet
// defines the words that claims use of saved data.
part state_rules, state_specs

import time
import server/private_rows { Private }
import server/saved_state
import server/store
import ./answer { Answer }
import ./bank_text
import ./catalog { Catalog, NamedMerchant, max_merchants }
import ./charge { Charge, Filed, Version }
import ./chosen_name
import ./roles { Role }
import ./rules { Actor }

// A form shows the message that follows each `where`.
pub type UserName = Text
  where not it.is_blank() and it.char_count() <= 100, "Enter a name of up to 100 characters."

// Someone who has left can't sign in, and their name stays for the sake of their charges.
pub data Person { name: UserName, has_left: Bool = false, reminded_at: Moment? = none }

pub data ChargeIndexes {
  open: store.Index<Text>,              // by whoever still has to explain it
  answer: store.Index<Text>,            // by its answer's id
  unbooked: store.Index<Text>,          // the same, until that answer is booked
  writer: store.Index<Text>,            // by whoever explained it
  day: store.Index<(Text, time.Date)>,  // by cardholder and date

  // The same, as it was pasted, if it has been corrected since.
  pasted_day: store.Index<(Text, time.Date)>,
}

pub ChargeIndexes is store.Indexes<Text, Private<Charge>> {
  fn add_keys(edit self, _id: Text, stored: Private<Charge>) {
    charge = copy stored.read_for_index(@open)
    @day.add((charge.details.cardholder_id, charge.details.date))
    if charge.before_correction() is some(pasted) {
      @pasted_day.add((pasted.cardholder_id, pasted.date))
    }

    if charge.answer is some(answer) {
      @answer.add(answer.id)
      @writer.add(charge.asked_id)
      if not answer.is_booked { @unbooked.add(answer.id) }
    } else {
      @open.add(charge.asked_id)
    }
  }
}

// The store refuses a change that gives two merchants one of these keys.
pub data MerchantIndexes {
  name: store.Index<Text>,
  letters: store.Index<Text>,  // of each beginning
}

pub MerchantIndexes is store.Indexes<Text, NamedMerchant> {
  fn add_keys(edit self, _id: Text, named: NamedMerchant) {
    @name.add_unique(chosen_name.key(named.name))
    for beginning in named.beginnings { @letters.add_unique(bank_text.letters(beginning)) }
  }
}

pub type State {
  // By user id. Everyone may see these.
  pub people: store.Table<Text, Person> = store.Table(),

  // By id. A row's owner is the person who is asked about it.
  pub charges: store.Table<Text, Private<Charge>, store.InMemory, ChargeIndexes> = store.Table(),

  // By id. Only bookkeepers may see the list, or a merchant's beginnings.
  pub merchants: store.Table<Text, NamedMerchant, store.InMemory, MerchantIndexes> = store.Table(),
}

pub State is store.Tables

pub const database = saved_state.Database<State>.new()

pub fn State.name_of(self, person_id: Str) -> Text { @people.get(person_id)?.name else "" }

// Everyone else who has this name, here or not.
pub fn State.namesakes(self, name: Str, own_id: Str) -> List<Person> {
  wanted = chosen_name.key(name)
  var found = List<Person>()
  for row in @people.all() {
    other = row.value()
    if row.key() != own_id and chosen_name.key(other.name) == wanted { found.push(other) }
  }

  found
}

pub fn State.catalog(self) -> Catalog { Catalog(@merchants.all().to_list()) }

pub fn State.merchant_name(self, merchant_id: Text) -> Text {
  @merchants.read(merchant_id, named => Text(named.name)) else panic("a catalog's ids are saved")
}

pub fn State.open_count(self, person_id: Text) -> Int {
  @charges.count_by(it => it.open, person_id)
}

// How many charges an answer covers.
pub fn State.covered_count(self, answer_id: Text) -> Int {
  claim every id: Text {
    if @covers(answer_id, id) { result > 0 }
  }

  @charges.count_by(it => it.answer, answer_id)
}

// Whether any charge is on their card, is asked of them, or was explained by them.
pub fn State.has_charges(self, person_id: Text) -> Bool {
  @open_count(person_id) > 0
    or @charges.count_by(it => it.writer, person_id) > 0
    or @charges.all_by(it => it.day).under(person_id).count() > 0
}

pub fn State.add(edit self, id: Str, charge: Charge) {
  @charges.insert(id, Private(charge.asked_id, charge))
}

// Saves changes to some charges, as their next revisions. A caller has to show that each change is
// one that the rules allow `by` to make, and the proofs of `State.rules` rest on that.
pub fn State.revise(edit self, by: Actor, changed: [Filed]) {
  proved require every filed in changed { @may_revise(by, filed) }
  claim follows_rules(old self, self, by)
  claim changes_only_filed(old self, self, changed)
  claim @has_saved(changed)

  spec before = self
  for done, filed in changed {
    invariant follows_rules(before, self, by)
    invariant @has_saved(changed[..done])

    next = Charge { ..filed.charge, revision: filed.charge.revision + 1 }
    @charges.put(filed.id, Private(next.asked_id, next))
  }
}
