// A form's choice of whom to ask about some charges.
import ../../src/directory
import ../../src/shown { Line }

// `initial_id` starts out chosen, and `except_id` isn't offered.
pub view ReceiverField(label: Str, lines: List<Line>, initial_id: Str = "", except_id: Str = "") {
  live everyone = Server.directory.everyone()
  live offered =
    (@everyone else []).filter(person => person.id != except_id and not person.has_left)
  live passers = Set.of(lines.flat_map(line => copy line.passed_by))
  live initial = if @offered.any(person => person.id == initial_id) { Text(initial_id) } else { "" }

  <div>
    <label>
      {label}
      <select name="to_id" value={@initial} required>
        <option value="">"Choose someone"</option>
        for person in @offered {
          has_passed = @passers.has(person.id)
          <option value={person.id} disabled={has_passed}>
            {person.name}
            if has_passed { " (already passed it on)" }
          </option>
        }
      </select>
    </label>
  </div>
}
