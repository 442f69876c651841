// How the page words each kind of answer.
import ../../src/answer { Kind }

pub table choice(kind: Kind) -> Str {
  :business => "For work"
  :personal => "Personal"
  :unknown  => "I don't recognize it"
}

// These follow "Bo said".
pub table in_sentence(kind: Kind) -> Str {
  :business => "for work"
  :personal => "personal"
  :unknown  => "not recognized"
}

pub table prompt(kind: Kind) -> Str {
  :business => "What was it for?"
  :personal => "How will you pay it back? (optional)"
  :unknown  => "Anything that might help? (optional)"
}

// Most charges are for work, so only the others are marked.
pub view KindBadge(kind: Kind) {
  match kind {
    :business => {}
    :personal => <span class="badge hue-2">"Personal"</span>
    :unknown => <span class="badge danger">"Not recognized"</span>
  }
}
