// People are chosen by name, so if two shared one, charges would go to the wrong one.
import unicode

// Two names count as one if they have the same key. It leaves out capitals, and what a page doesn't
// show: invisible characters, and how many spaces there are between words.
pub fn key(name: Str) -> Text {
  visible = unicode.split_where(name, unicode.is_default_ignorable).join("")
  unicode.name_key(unicode.words(visible).join(" "))
}
