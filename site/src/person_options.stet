// The choices for a select of cardholders. Someone who has left may still have a last statement.
import ../../src/directory { Name }

pub view PersonOptions(people: List<Name>) {
  <option value="">"Choose someone"</option>
  for person in people {
    <option value={person.id}>
      if person.has_left { "{person.name} (has left)" } else { {person.name} }
    </option>
  }
}
