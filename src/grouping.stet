// Gathers open charges into questions. Questions aren't saved, but worked out from the charges each
// time, so the two can't disagree.
import ../share/money { Money }
import ./bank_text
import ./catalog { Catalog }
import ./charge { Charge, Filed }

// Whom a charge was paid to. Without a named merchant, that goes by the letters of its bank text.
pub type Payee = named(merchant_id: Text) | unnamed(letters: Text)

// What the charges in one question have in common.
pub data Topic { asked_id: Text, cardholder_id: Text, payee: Payee }

// The charges in one question. `clears` counts a refund as so much more money to explain, where
// `total` takes it off.
pub data Group { topic: Topic, charges: List<Filed>, total: Money, clears: Money }

pub fn Payee.new(catalog: Catalog, letters: Text) -> Payee {
  if catalog.owner_of(letters) is some(id) { :named(id) } else { :unnamed(letters) }
}

pub fn payee_of(catalog: Catalog, charge: Charge) -> Payee {
  Payee(catalog, bank_text.letters(charge.details.merchant))
}

pub fn topic_of(catalog: Catalog, charge: Charge) -> Topic {
  // The claims about questions call this too, so they wouldn't notice a slip in it.
  claim result.asked_id == charge.asked_id and result.cardholder_id == charge.details.cardholder_id
  claim result.payee == payee_of(catalog, charge)

  Topic {
    asked_id: charge.asked_id,
    cardholder_id: charge.details.cardholder_id,
    payee: payee_of(catalog, charge),
  }
}

// Naming never parts charges that would be in one question without it. Nor does it join charges
// that are on different cards or with different people, or one of no named merchant to any that it
// wasn't with already.
pub proof fn naming_only_joins(catalog: Catalog, one: Charge, other: Charge) {
  spec are_together = topic_of(catalog, one) == topic_of(catalog, other)
  spec letters = bank_text.letters(one.details.merchant)
  spec other_letters = bank_text.letters(other.details.merchant)
  spec is_same_desk =
    one.asked_id == other.asked_id and one.details.cardholder_id == other.details.cardholder_id
  claim if is_same_desk and letters == other_letters { are_together }
  claim are_together
    == (is_same_desk
      and catalog.owner_of(letters) == catalog.owner_of(other_letters)
      and (catalog.owner_of(letters) is not none or letters == other_letters))
}

pub fn is_one_question(catalog: Catalog, charges: [Filed]) -> Bool {
  claim result
    == (not charges.is_empty() and every filed in charges {
      topic_of(catalog, filed.charge) == topic_of(catalog, charges[0].charge)
    })

  groups = by_topic(catalog, charges)
  prove every topic, members in groups {
    charges.has(members[0]) and topic_of(catalog, members[0].charge) == topic
  }

  prove if groups.size > 1 { groups.entry_list()[0].key != groups.entry_list()[1].key }
  prove if groups.size == 1 {
    every filed in charges {
      topic_of(catalog, filed.charge) == groups.entry_list()[0].key
    }
  }

  groups.size == 1
}

// Groups that clear the same amount, and the charges in each, stay in the order that they came in.
pub fn group(catalog: Catalog, charges: [Filed]) -> List<Group> {
  // Every charge is in exactly one group: its topic has one, and only one, which holds just the
  // charges that have that topic.
  claim every filed in charges {
    any found in result { found.topic == topic_of(catalog, filed.charge) }
  }

  claim every i in 0..result.size {
    every j in 0..i { result[i].topic != result[j].topic }
  }

  claim every found in result {
    found.charges == charges.filter(filed => topic_of(catalog, filed.charge) == found.topic)
      and not found.charges.is_empty()
  }

  claim every found in result {
    every filed in found.charges { filed.charge.asked_id == found.topic.asked_id }
  }

  // The figures are exact, and the groups that clear the most come first.
  claim every found in result { adds_up(found) }
  claim every i in 0..result.size {
    every j in 0..i { result[j].clears >= result[i].clears }
  }

  // However they're grouped, not a cent goes unasked about, or is asked about twice.
  claim result.sum(found => found.total.units)
    == charges.sum(filed => filed.charge.details.amount.units)

  sorted_out = by_topic(catalog, charges)
  groups = sorted_out.map((topic, members) => Group(topic, members))
  prove groups.map(found => found.total.units)
    == sorted_out.values().map(members => members.sum(cents))
  prove groups.sum(found => found.total.units) == charges.sum(cents)
  groups.sorted_by(found => -found.clears.units)
}

fn Group.new(topic: Topic, charges: List<Filed>) -> Group {
  claim adds_up(result)

  Group {
    topic,
    charges,
    total: Money.units(charges.sum(cents)),
    clears: Money.units(charges.sum(filed => cents(filed).abs())),
  }
}

pub spec fn adds_up(found: Group) -> Bool {
  found.total.units == found.charges.sum(filed => filed.charge.details.amount.units)
    and found.clears.units == found.charges.sum(filed => filed.charge.details.amount.units.abs())
}

fn cents(filed: Filed) -> Int { filed.charge.details.amount.units }

fn by_topic(catalog: Catalog, charges: [Filed]) -> Map<Topic, List<Filed>> {
  claim is_sorted_out(catalog, charges, result)
  claim every topic, members in result {
    every filed in members { filed.charge.asked_id == topic.asked_id }
  }

  var groups = Map<Topic, List<Filed>>()
  for done, filed in charges {
    invariant is_sorted_out(catalog, charges[..done], groups)
    invariant every topic, members in groups {
      every member in members { member.charge.asked_id == topic.asked_id }
    }

    groups.get_or_insert(topic_of(catalog, filed.charge), []).push(filed)
  }

  groups
}

spec fn is_sorted_out(catalog: Catalog, charges: [Filed], groups: Map<Topic, List<Filed>>) -> Bool {
  (every filed in charges { groups.has(topic_of(catalog, filed.charge)) })
    and (every topic, members in groups {
      members == charges.filter(filed => topic_of(catalog, filed.charge) == topic)
        and not members.is_empty()
    })
    and groups.values().sum(members => members.sum(cents)) == charges.sum(cents)
}
