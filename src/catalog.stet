// The merchants that bookkeepers have named, each to gather its many bank texts.
import ./bank_text

// A form shows the message that follows the `where`.
pub type MerchantName = Text
  where not it.is_blank() and it.char_count() <= 60, "Enter a name of up to 60 characters."

// How some of a merchant's bank texts start. Only its letters count.
pub type Beginning = Text where it.char_count() <= 120

pub type Beginnings = List<Beginning> where 1 <= it.size <= 20

pub data NamedMerchant { name: MerchantName, beginnings: Beginnings }

pub const max_merchants = 500

// Finds the named merchant that a bank text belongs to. It's worked out afresh for each request.
pub type Catalog {
  owners: Map<Text, Text> = Map(),  // a merchant's id, by the letters of each of its beginnings
}

pub fn Catalog.new(merchants: [(Text, NamedMerchant)]) -> Catalog {
  // It has every beginning, and gives each to a merchant that has it.
  claim every entry in merchants {
    every beginning in entry.1.beginnings { result.owners.has(bank_text.letters(beginning)) }
  }

  claim every letters, id in result.owners { has_beginning(merchants, id, letters) }

  var catalog = Catalog {}
  for done, (id, named) in merchants {
    invariant every entry in merchants[..done] {
      every beginning in entry.1.beginnings { catalog.owners.has(bank_text.letters(beginning)) }
    }

    invariant every letters, owner_id in catalog.owners {
      has_beginning(merchants, owner_id, letters)
    }

    catalog.add(id, named.beginnings)
  }

  catalog
}

// The catalog as it would be if this merchant had just these beginnings.
pub fn Catalog.with_beginnings(self, id: Text, beginnings: [Beginning]) -> Catalog {
  var changed = copy self
  changed.owners.retain((_, owner_id) => owner_id != id)
  changed.add(id, beginnings)
  changed
}

fn Catalog.add(edit self, id: Text, beginnings: [Beginning]) {
  claim @has_added(old self, id, beginnings)

  spec before = self
  for done, beginning in beginnings {
    invariant @has_added(before, id, beginnings[..done])

    @owners[bank_text.letters(beginning)] = id
  }
}

// The id of the merchant with the longest beginning that these letters start with.
pub fn Catalog.owner_of(self, letters: Str) -> Text? {
  claim if result is some(id) {
    any start, owner_id in @owners {
      owner_id == id and begins(start, letters) and every other, _ in @owners {
        if begins(other, letters) { other.size <= start.size }
      }
    }
  } else {
    every start, _ in @owners { not begins(start, letters) }
  }

  for end in reverse 1..=letters.size {
    invariant every other, _ in @owners {
      if begins(other, letters) { other.size <= end }
    }

    if letters.slice(0, end) is some(start)
        and @owners.get(start) is some(id)
        and bank_text.ends_letter(letters, end) {
      prove begins(start, letters) and start.size == end
      return id
    }
  }

  none
}

// A bank text belongs to the merchant with the longest beginning that it starts with, and to none
// if it starts with none. Nothing here depends on the merchants' names or their order.
pub proof fn longest_beginning_wins(merchants: [(Text, NamedMerchant)], letters: Text) {
  claim if Catalog(merchants).owner_of(letters) is some(id) {
    any start: Text {
      has_beginning(merchants, id, start)
        and begins(start, letters)
        and none_longer(merchants, letters, start.size)
    }
  } else {
    none_longer(merchants, letters, 0)
  }
}

spec fn Catalog.has_added(self, before: Catalog, id: Text, beginnings: [Beginning]) -> Bool {
  (every letters, _ in before.owners { @owners.has(letters) })
    and (every beginning in beginnings { @owners.has(bank_text.letters(beginning)) })
    and every letters, owner_id in @owners {
      before.owners.get(letters) == owner_id
        or (owner_id == id
          and any beginning in beginnings { bank_text.letters(beginning) == letters })
    }
}

spec fn has_beginning(merchants: [(Text, NamedMerchant)], id: Text, letters: Text) -> Bool {
  any entry in merchants {
    entry.0 == id
      and any beginning in entry.1.beginnings { bank_text.letters(beginning) == letters }
  }
}

spec fn begins(start: Str, letters: Str) -> Bool {
  not start.is_empty() and letters.starts_with(start) and bank_text.ends_letter(letters, start.size)
}

spec fn none_longer(merchants: [(Text, NamedMerchant)], letters: Str, size: Int) -> Bool {
  every entry in merchants {
    every beginning in entry.1.beginnings {
      if begins(bank_text.letters(beginning), letters) { bank_text.letters(beginning).size <= size }
    }
  }
}
