// What the Merchants screen calls. The bookkeeper names merchants, so that their charges make fewer
// questions.
import calls { Edit, Seen }
import unicode
import server/backend { Staff, Tx, User }
import ./access
import ./bank_text
import ./catalog { Beginning, Beginnings, MerchantName, NamedMerchant, max_merchants }
import ./charge { Charge }
import ./chosen_name
import ./grouping { Payee, Topic }
import ./state { State }

// A merchant as its form has it, with a beginning on each line.
pub data Naming { name: MerchantName, beginnings: Text }

pub data Listed { key id: Text, naming: Naming }

export query list(_: Staff, db: State) -> List<Listed> {
  db.merchants.all()
    .map(row => Listed { id: row.key(), naming: Naming(row.value()) })
    .sorted_by(listed => chosen_name.key(listed.naming.name))
}

// What saving would do. It lists each different bank text once, of any saved charge, open or not.
pub data Preview {
  gained: List<Text>,
  lost: List<Text>,
  questions_before: Int,
  questions_after: Int,
}

// A new merchant has no id yet. Beginnings that couldn't be saved are refused here too.
export query preview(staff: Staff, db: State, id: Text?, beginnings: Text) -> Preview {
  own_id = id else "new"
  Preview(db, staff, own_id, checked_beginnings(db, own_id, beginnings))
}

export query preview_removal(staff: Staff, db: State, id: Text) -> Preview {
  Preview(db, staff, id, [])
}

export mutation add(_: Staff, edit db: State, edit tx: Tx, naming: Naming) -> Text {
  claim if succeeds { state.changes_only_merchant(old db, db, result) }

  if db.merchants.size() >= max_merchants {
    fail calls.invalid("There can be up to {max_merchants} named merchants. Remove one first.")
  }

  id = tx.new_id()
  db.merchants.insert(id, checked(db, id, naming))
  id
}

export mutation change(_: Staff, edit db: State, id: Text, naming: Edit<Naming>) -> Naming {
  claim if succeeds { state.changes_only_merchant(old db, db, id) }

  changed = checked(db, id, naming.over(saved_naming(db, id)))
  db.merchants.put(id, changed)
  Naming(changed)
}

export mutation remove(_: Staff, edit db: State, shown: Seen<Listed>) {
  claim if succeeds { state.changes_only_merchant(old db, db, shown.value.id) }

  // What's removed is just what was shown.
  claim if succeeds {
    (old db).merchants.row(shown.value.id) is some(was)
      and Naming(was) == shown.value.naming
      and db.merchants.row(shown.value.id) is none
  }

  id = shown.value.id
  shown.check_unchanged(Listed { id, naming: saved_naming(db, id) })
  db.merchants.remove(id)
}

fn Preview.new(db: State, staff: Staff, id: Text, beginnings: [Beginning]) -> Preview {
  before = db.catalog()
  after = before.with_beginnings(id, beginnings)
  var gained = Set<Text>(), lost = Set<Text>()
  var topics_before = Set<Topic>(), topics_after = Set<Topic>()
  for filed in access.all(db, User.of_staff(staff)) {
    Charge { details, asked_id, answer, .. } = filed.charge
    letters = bank_text.letters(details.merchant)  // This is the slow part, so it's done just once.
    (was, now) = (Payee(before, letters), Payee(after, letters))
    if was != now and now == :named(id) { _ = gained.add(details.merchant) }
    if was != now and was == :named(id) { _ = lost.add(details.merchant) }
    if answer is none {
      _ = topics_before.add(Topic { asked_id, cardholder_id: details.cardholder_id, payee: was })
      _ = topics_after.add(Topic { asked_id, cardholder_id: details.cardholder_id, payee: now })
    }
  }

  Preview {
    gained: gained.into_list().sorted(),
    lost: lost.into_list().sorted(),
    questions_before: topics_before.size,
    questions_after: topics_after.size,
  }
}

fn Naming.new(named: NamedMerchant) -> Naming {
  Naming { name: named.name, beginnings: named.beginnings.map(it => Text(it)).join("\n") }
}

fn saved_naming(db: State, id: Text) -> Naming {
  Naming(db.merchants.get(id) else fail calls.not_found("That merchant has been removed."))
}

fn checked(db: State, own_id: Str, naming: Naming) -> NamedMerchant {
  NamedMerchant {
    name: checked_name(db, own_id, naming.name),
    beginnings: checked_beginnings(db, own_id, naming.beginnings),
  }
}

fn checked_name(db: State, own_id: Str, typed: MerchantName) -> MerchantName {
  name_key = chosen_name.key(typed)
  if name_key.is_empty() { fail calls.invalid("Enter a name.", field: "name") }
  if db.merchants.find(it => it.name, name_key) is some((id, other)) and id != own_id {
    fail calls.invalid("There's already a merchant called {other.name}.", field: "name")
  }

  MerchantName(unicode.trim(typed))
}

// Of several lines that have the same letters, this keeps the first.
fn checked_beginnings(db: State, own_id: Str, typed: Str) -> Beginnings {
  var beginnings = List<Beginning>(), all_letters = Set<Text>()
  for line in typed.lines() {
    beginning =
      Beginning.of(unicode.trim(line)) else fail refusal("Keep each beginning to 120 characters.")
    if beginning.is_empty() { continue }

    letters = bank_text.letters(beginning)
    if letters.is_empty() {
      fail refusal("“{beginning}” has no letters, and only letters count.")
    }

    if db.merchants.find(it => it.letters, letters) is some((id, other)) and id != own_id {
      fail refusal("{other.name} already has a beginning with the same letters as “{beginning}”.")
    }

    if all_letters.add(letters) { beginnings.push(beginning) }
  }

  Beginnings.of(beginnings) else fail refusal("Enter 1 to 20 beginnings, one on each line.")
}

fn refusal(message: Str) -> calls.CallError { calls.invalid(message, field: "beginnings") }
