// A card charge, and what can happen to one.
import time
import ../share/money { Amount }
import ./answer { Answer }

// A form shows the message that follows each `where`.
pub type Merchant = Text
  where not it.is_blank() and it.char_count() <= 120, "Enter a merchant of up to 120 characters."

// What the bookkeeper copies from the statement.
pub data Details { date: time.Date, merchant: Merchant, amount: Amount, cardholder_id: Text }

pub data Charge {
  details: Details,
  asked_id: Text,          // whoever has to explain it, which at first is the cardholder
  answer: Answer? = none,  // A charge is open until it has one.
  revision: Int = 1,       // This goes up with every change.
}

pub fn Charge.new(details: Details) -> Charge {
  Charge { details, asked_id: details.cardholder_id }
}

// A charge, with the id that it's saved under.
pub data Filed { id: Text, charge: Charge }

// A charge as someone was shown it. The page sends this back in place of an id.
pub data Version { id: Text, revision: Int }

pub fn Filed.version(self) -> Version { Version { id: @id, revision: @charge.revision } }
