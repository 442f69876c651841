// Merchants' names, which a statement spells in many ways.
import unicode

// Two names are one merchant's if they have the same key, which is just their letters, without
// capitals. Spaces go with the digits and punctuation, so that "WAL MART" matches "Wal-Mart".
pub fn key(name: Str) -> Text {
  // The capital of ı is I, and in Turkish that of i is İ, so all four have to be one letter.
  folded = unicode.name_key(name.replace("ı", "i")).replace("i\u{307}", "i")
  var letters = "", is_in_letter = false
  for c in folded.chars {
    if unicode.is_default_ignorable(c) { continue }

    // Many scripts write their vowels as marks, so a mark stays or goes with whatever it's on.
    if not is_mark(c) { is_in_letter = is_letter(c) }
    if is_in_letter { letters.push_char(c) }
  }

  letters
}

// Whether a key can be cut at `end` without parting a letter from its accents, which some scripts
// write as marks after it.
pub fn ends_letter(letters: Str, end: Int) -> Bool {
  var rest = letters.slice(end, letters.size) else return false
  not (rest.next_char() is some(next) and is_mark(next))
}

// Unicode counts some apostrophes and quotes as letters, such as the one in Hawaiʻi.
fn is_letter(c: Char) -> Bool {
  unicode.is_letter(c) and c is not '\u{2b9}'..='\u{2bf}' | '\u{2ee}'
}

fn is_mark(c: Char) -> Bool {
  unicode.mark_category(c) is not none and not unicode.is_default_ignorable(c)
}

// Chooses one name to stand for several spellings. If they differ, whatever follows the last letter
// is probably a store's or an order's number, so it's left off.
pub fn title(spellings: [Text]) -> Text {
  if spellings.all(name => name == spellings[0]) { return spellings.first() else "" }
  spellings.map(name => without_number(name)).min_by(name => (is_shouted(name), name.size)) else ""
}

fn without_number(name: Str) -> Text {
  (words, _) = unicode.split_suffix_where(name, c => not (is_letter(c) or is_mark(c)))
  if words.is_empty() { name } else { words }
}

fn is_shouted(name: Str) -> Bool { unicode.upper(name) == name }
