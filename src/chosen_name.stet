// A name that someone chooses, for a person or for a named merchant. Both are picked by name, so no
// two people may share one, and nor may two merchants.
import unicode

// Two names count as one if they have the same key. It leaves out capitals, and what a page doesn't
// show: invisible characters, and how many spaces there are between words.
pub fn key(name: Str) -> Text {
  visible = unicode.split_where(name, unicode.is_default_ignorable).join("")
  unicode.name_key(unicode.words(visible).join(" "))
}
