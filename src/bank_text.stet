// A bank text is a merchant as the statement spells it, such as "UBER *TRIP 8841". One merchant has
// many. A name is something else, which a bookkeeper chooses (catalog.stet).
import unicode

// A form shows the message that follows the `where`.
pub type BankText = Text
  where not it.is_blank() and it.char_count() <= 120, "Enter a merchant of up to 120 characters."

// Two bank texts are one merchant's if they have the same letters, which are given here without
// capitals. Spaces go with the digits and punctuation, so that "WAL MART" matches "Wal-Mart".
pub fn letters(text: Str) -> Text {
  // The capital of ı is I, and in Turkish that of i is İ, so all four have to be one letter.
  folded = unicode.name_key(text.replace("ı", "i")).replace("i\u{307}", "i")
  var kept = "", is_in_letter = false
  for c in folded.chars {
    if unicode.is_default_ignorable(c) { continue }

    // Many scripts write their vowels as marks, so a mark stays or goes with whatever it's on.
    if not is_mark(c) { is_in_letter = is_letter(c) }
    if is_in_letter { kept.push_char(c) }
  }

  kept
}

// Whether a text's letters can be cut at `end` without parting one from its accents, which some
// scripts write as marks after it.
pub fn ends_letter(all_letters: Str, end: Int) -> Bool {
  var rest = all_letters.slice(end, all_letters.size) else return false
  not (rest.next_char() is some(next) and is_mark(next))
}

// Unicode counts some apostrophes and quotes as letters, such as the one in Hawaiʻi.
fn is_letter(c: Char) -> Bool {
  unicode.is_letter(c) and c is not '\u{2b9}'..='\u{2bf}' | '\u{2ee}'
}

fn is_mark(c: Char) -> Bool {
  unicode.mark_category(c) is not none and not unicode.is_default_ignorable(c)
}

// Chooses a title to stand for several bank texts. If they differ, whatever follows the last letter
// is probably a store's or an order's number, so it's left off.
pub fn title(texts: [Text]) -> Text {
  if texts.all(text => text == texts[0]) { return texts.first() else "" }
  texts.map(text => without_number(text)).min_by(text => (is_shouted(text), text.size)) else ""
}

fn without_number(text: Str) -> Text {
  (words, _) = unicode.split_suffix_where(text, c => not (is_letter(c) or is_mark(c)))
  if words.is_empty() { text } else { words }
}

fn is_shouted(text: Str) -> Bool { unicode.upper(text) == text }
