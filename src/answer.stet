// What someone says about their charges.

pub type Kind = business | personal | unknown

pub type Words = Text where it.char_count() <= 1_000, "Keep it to 1,000 characters."

// Each charge that an answer covers has a copy of it, with the same id. Its writer is whoever the
// charge was asked of.
pub data Answer { id: Text, kind: Kind, text: Words, at: Moment, is_booked: Bool = false }

// An answer is taken back by its writer, or sent back by a bookkeeper.
pub type Ending = taken_back | sent_back(by_id: Text)

// An answer that was dropped. It names its writer, since its charges may go on to someone else.
pub data EarlierAnswer { answer: Answer, writer_id: Text, ending: Ending }
