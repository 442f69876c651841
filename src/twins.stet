// Finds the saved charges that a paste's lines stand for.
import ./charge { Details, Filed }

// Gives each line's twin, as a place in `saved`. A charge is the twin of one line at most, so a
// second fare on the same day is kept. As many lines as possible get one, and the earliest do.
pub fn find(saved: [Filed], pasted: [Details]) -> List<Int?> {
  claim result.size == pasted.size and every i, twin in result {
    if twin is some(place) {
      matches(saved, place, pasted[i]) and every j in 0..i { result[j] != place }
    }
  }

  candidates = candidates_in(saved)
  var line_of = Map<Int, Int>()
  for line in 0..pasted.size {
    var tried = Set<Details>()
    _ = pair_up(candidates, pasted, line, edit line_of, edit tried)
  }

  var twins = List<Int?>.filled(pasted.size, none)
  for place, line in line_of {
    invariant every i, twin in twins {
      if twin is some(taken) { line_of.get(taken) == i }
    }

    twins[line] = place
  }

  twins
}

// The places of the charges that match each line, in the order that they're used up. A corrected
// one comes last, since it may be needed for what it first said, or for what it says now.
fn candidates_in(saved: [Filed]) -> Map<Details, List<Int>> {
  claim are_candidates(saved, result)

  var candidates = Map<Details, List<Int>>()
  for is_corrected in [false, true] {
    invariant are_candidates(saved, candidates)

    for place, filed in saved {
      invariant are_candidates(saved, candidates)

      if (filed.charge.before_correction() is not none) == is_corrected {
        candidates.get_or_insert(filed.charge.details, []).push(place)
      }
    }
  }

  for place, filed in saved {
    if filed.charge.before_correction() is some(details) {
      candidates.get_or_insert(details, []).push(place)
    }
  }

  candidates
}

// Gives a line a charge that's free, or else one whose own line can be given another. That's needed
// when one charge was corrected to what another first said.
fn pair_up(
  candidates: Map<Details, List<Int>>,
  pasted: [Details],
  line: Int,
  edit line_of: Map<Int, Int>,
  edit tried: Set<Details>,
) -> Bool {
  proved require 0 <= line < pasted.size and are_paired(candidates, pasted, line_of)
  claim are_paired(candidates, pasted, line_of)

  if not tried.add(pasted[line]) { return false }
  places = candidates.get(pasted[line]) else return false
  if places.first_where(place => not line_of.has(place)) is some(free) {
    line_of[free] = line
    return true
  }

  for place in places {
    invariant are_paired(candidates, pasted, line_of)

    // allow(may-not-terminate): Each level adds another of the pasted lines to `tried`.
    if pair_up(candidates, pasted, line_of[place], edit line_of, edit tried) {
      line_of[place] = line
      return true
    }
  }

  false
}

pub spec fn matches(saved: [Filed], place: Int, line: Details) -> Bool {
  0 <= place < saved.size and saved[place].charge.stands_for(line)
}

spec fn are_candidates(saved: [Filed], candidates: Map<Details, List<Int>>) -> Bool {
  every line, places in candidates {
    every place in places { matches(saved, place, line) }
  }
}

spec fn are_paired(
  candidates: Map<Details, List<Int>>,
  pasted: [Details],
  line_of: Map<Int, Int>,
) -> Bool {
  every place, line in line_of {
    0 <= line < pasted.size and candidates.get(pasted[line]) is some(places) and places.has(place)
  }
}
