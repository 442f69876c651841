import time

fn line(id: Str, revision: Int = 1) -> Line {
  date = time.Date.parse("2027-01-02") else panic("that's a date")
  Line { version: Version { id, revision }, date, merchant: "Taxi", amount: 1.00, passed_by: [] }
}

// Panel 1 shows "a", "b" and "c". Its reader has unticked "b", and "c" has joined since.
fn three_charges(is_answer_begun: Bool) -> (Ticks, List<Line>) {
  lines: List<Line> = [line("a"), line("b"), line("c")]
  var ticks = Ticks()
  var drawn = Map<Int, List<Line>>()
  drawn[1] = lines[..2]
  ticks.show_only(drawn)
  ticks.set(1, lines[1].version, false)
  ticks.remember(1, lines, is_answer_begun)
  (ticks, lines)
}

fn shown(ticks: Ticks, number: Int, lines: [Line]) -> List<Tick> {
  lines.map(it => ticks.in_panel(number, lines).of(it))
}

test "a charge that joins a panel, or is corrected there, is marked" {
  (ticks, lines) = three_charges(each(false, true))
  expect shown(ticks, 1, lines) == [:ticked, :unticked, :marked]
  expect shown(ticks, 1, [line("a", revision: 2)]) == [:marked]
}

test "in a new panel, just the charges that were unticked or under a begun answer are marked" {
  is_begun = each(false, true)
  (ticks, lines) = three_charges(is_begun)
  expect shown(ticks, 2, lines + [line("d")])
    == [if is_begun { :marked } else { :ticked }, :marked, :marked, :ticked]
}

test "the button may cover just the ticked charges, and none under a begun answer" {
  is_begun = each(false, true)
  (ticks, lines) = three_charges(is_begun)
  expect ticks.repeatable(lines) == if is_begun { lines[..0] } else { lines[..1] }
}

test "what was left out is ticked again, unless it's marked or an answer is still begun" {
  var (ticks, lines) = three_charges(true)
  ticks.tick_left_out(1)
  expect shown(ticks, 1, lines[1..]) == [:unticked, :marked]
  ticks.end_answer(1)
  ticks.tick_left_out(1)
  expect shown(ticks, 1, lines[1..]) == [:ticked, :marked]
}

test "a panel that comes back is new, and its charges are held back until they're released" {
  var (ticks, lines) = three_charges(false)
  ticks.show_only(Map())
  expect shown(ticks, 1, lines) == [:ticked, :marked, :marked]
  ticks.release(lines[..2])
  expect shown(ticks, 1, lines) == [:ticked, :ticked, :marked]
}
