// A merchant that a bookkeeper has named, to gather the many texts that a bank gives it.
import ./merchant

// A form shows the message that follows the `where`.
pub type MerchantName = Text
  where not it.is_blank() and it.char_count() <= 60, "Enter a name of up to 60 characters."

// How some of a merchant's texts start. Only its letters count.
pub type Beginning = Text where it.char_count() <= 120

pub type Beginnings = List<Beginning> where 1 <= it.size <= 20

pub data NamedMerchant { name: MerchantName, beginnings: Beginnings }

pub const max_merchants = 500

// Finds the named merchant that a text belongs to. It's worked out afresh for each request.
pub type Catalog {
  owners: Map<Text, Text> = Map(),  // a merchant's id, by the letters of each of its beginnings
}

pub fn Catalog.new(merchants: [(Text, NamedMerchant)]) -> Catalog {
  var catalog = Catalog {}
  for (id, named) in merchants { catalog.add(id, named.beginnings) }
  catalog
}

// The catalog as it would be if this merchant had just these beginnings.
pub fn Catalog.with_beginnings(self, id: Text, beginnings: [Beginning]) -> Catalog {
  var changed = copy self
  changed.owners.retain((_, owner_id) => owner_id != id)
  changed.add(id, beginnings)
  changed
}

fn Catalog.add(edit self, id: Text, beginnings: [Beginning]) {
  for beginning in beginnings { @owners[merchant.key(beginning)] = id }
}

// The id of the merchant with the longest beginning that these letters start with.
pub fn Catalog.owner_of(self, letters: Str) -> Text? {
  for end in reverse 1..=letters.size {
    if letters.slice(0, end) is some(start)
        and @owners.get(start) is some(id)
        and merchant.ends_letter(letters, end) {
      return id
    }
  }

  none
}
