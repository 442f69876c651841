// How the page words each kind of answer.
import ../../src/answer { Kind }

pub table choice(kind: Kind) -> Str {
  :business => "For work"
  :personal => "Personal"
  :unknown  => "I don't recognize it"
}

pub table prompt(kind: Kind) -> Str {
  :business => "What was it for?"
  :personal => "How will you pay it back? (optional)"
  :unknown  => "Anything that might help? (optional)"
}
