// A merchant that a bookkeeper has named, to gather the many texts that a bank gives it.

// A form shows the message that follows the `where`.
pub type MerchantName = Text
  where not it.is_blank() and it.char_count() <= 60, "Enter a name of up to 60 characters."

// How some of a merchant's texts start. Only its letters count.
pub type Beginning = Text where it.char_count() <= 120

pub type Beginnings = List<Beginning> where 1 <= it.size <= 20

pub data NamedMerchant { name: MerchantName, beginnings: Beginnings }

pub const max_merchants = 500
