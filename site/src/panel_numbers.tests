type Place = Int where 0 <= it <= 3

// For each of five charges, the question that it's in, if any.
fn questions_of(places: [Place?; 5]) -> List<Contents> {
  var by_place = Map<Place, List<Text>>()
  for id, place in places {
    if place is some(found) { by_place.get_or_insert(found, []).push("{id}") }
  }

  by_place.map((place, charge_ids) => Contents { id: "{place}", charge_ids })
}

test "each question has a panel to itself, which it keeps while it has the same charges" (
  first: [Place?; 5],
  second: [Place?; 5],
) {
  (before, after) = (questions_of(first), questions_of(second))
  old_numbers = PanelNumbers(before)
  numbers = old_numbers.after(after)
  expect Set.of(after.map(it => numbers.of(it.id))).size == after.size
  expect numbers.after(after) == numbers
  for question in after {
    if before.first_where(it => it.charge_ids == question.charge_ids) is some(was) {
      expect numbers.of(question.id) == old_numbers.of(was.id)
    }
  }
}
