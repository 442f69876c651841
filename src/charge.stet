// A card charge, and what can happen to one.
import time
import ../share/money { Amount }
import ./answer { Answer, EarlierAnswer, Words }
import ./bank_text { BankText }

// What the bookkeeper copies from the statement. A field that's called `merchant` is always that
// column of the statement, so it holds a bank text. It's saved, sent and sorted by under that name.
pub data Details { date: time.Date, merchant: BankText, amount: Amount, cardholder_id: Text }

// Two charges that have the same likeness may be one that was entered twice.
pub type Likeness {
  cardholder_id: Text,
  date: time.Date,
  pub readonly letters: Text,
  amount: Amount,
}

pub fn Details.likeness(self) -> Likeness {
  Likeness {
    cardholder_id: @cardholder_id,
    date: @date,
    letters: bank_text.letters(@merchant),
    amount: @amount,
  }
}

// A charge is `passed` by the person who was asked, and `moved` by a bookkeeper. One that's
// `asked_again` has the words of the answer that wasn't enough.
pub type Reason = passed | moved | asked_again(Words)

// Why a charge changed hands, or was opened again.
pub data Note { author_id: Text, reason: Reason, text: Words, at: Moment }

pub data Charge {
  details: Details,
  asked_id: Text,  // whoever has to explain it, which at first is the cardholder
  passed_by: List<Text> = [],
  notes: List<Note> = [],
  answer: Answer? = none,  // A charge is open until it has one.
  revision: Int = 1,       // This goes up with every change.

  // Oldest first. These explain nothing, and only bookkeepers are sent them.
  earlier_answers: List<EarlierAnswer> = [],

  // What it said when it was pasted. That's none if it was typed in, or an older release saved it.
  pasted_as: Details? = none,
}

pub fn Charge.new(details: Details) -> Charge {
  Charge { details, asked_id: details.cardholder_id }
}

// What it said when it was pasted, if it now says something else.
pub fn Charge.before_correction(self) -> Details? {
  if @pasted_as == @details { none } else { copy @pasted_as }
}

// Whether it says just what a pasted line does, or did when it was pasted.
pub spec fn Charge.stands_for(self, line: Details) -> Bool {
  @details == line or @pasted_as == line
}

// A charge that's with its cardholder follows them if they're corrected, unless the new one has
// passed it on. One that has gone to someone else stays there.
pub fn Charge.corrected(self, details: Details) -> Charge {
  follows = @asked_id == @details.cardholder_id and not @passed_by.has(details.cardholder_id)
  Charge { ..self, details, asked_id: if follows { details.cardholder_id } else { @asked_id } }
}

// Returns none if that would give it back to someone who has passed it on.
pub fn Charge.handed_to(self, to_id: Text, by_id: Text, text: Words, at: Moment) -> Charge? {
  claim (result is none) == (to_id == @asked_id or @passed_by.has(to_id))

  if to_id == @asked_id or @passed_by.has(to_id) { return none }
  var next = Charge { ..copy self, asked_id: to_id }
  reason = if by_id == @asked_id { Reason.passed } else { Reason.moved }
  if reason is :passed { next.passed_by.push(by_id) }
  next.notes.push(Note { author_id: by_id, reason, text, at })
  next
}

// Who wrote the words that one of its notes quotes. That's none if the note quotes nothing, or is
// from before earlier answers were kept. Two people may have said the same, so the time counts too.
pub fn Charge.quoted_writer(self, note: Note) -> Text? {
  :asked_again(words) = note.reason else return none
  @earlier_answers.last_where(kept => {
    kept.answer.at <= note.at
      and kept.ending == :sent_back(note.author_id)
      and kept.answer.text == words
  })?.writer_id
}

// A charge, with the id that it's saved under.
pub data Filed { id: Text, charge: Charge }

// A charge as someone was shown it. The page sends this back in place of an id.
pub data Version { id: Text, revision: Int }

pub fn Filed.version(self) -> Version { Version { id: @id, revision: @charge.revision } }
