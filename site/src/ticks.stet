// When a charge on the questions screen is ticked, marked or held back. The screen keeps one Ticks
// for as long as it's open, and knows each question's panel by its number (panel_numbers.stet).
import ../../src/charge { Version }
import ../../src/shown { Explanation, Line }

// A marked charge is unticked too, and says "New or changed" until its reader ticks it.
pub type Tick = ticked | unticked | marked

pub type PanelTicks { by_version: Map<Version, Tick> }

pub type Ticks {
  // The panels that are on the screen, by number.
  panels: Map<Int, PanelTicks> = Map(),

  // Those whose answer is begun, which means that it has words or isn't for work.
  begun: Set<Int> = Set(),

  // The ids of the charges that were last shown unticked, or under a begun answer. These outlast
  // their panels, so that nobody else's change can tick one.
  held_back: Set<Text> = Set(),
}

pub fn Ticks.new() -> Ticks { Ticks {} }

// ## What's shown

// In a panel that's new to the screen, a charge is ticked unless it's held back.
pub fn Ticks.in_panel(self, number: Int, lines: [Line]) -> PanelTicks {
  if @panels.get(number) is some(panel) { return panel }
  PanelTicks(lines, line => if @is_held_back(line) { :marked } else { :ticked })
}

// A charge that has joined a panel, or been corrected there, mustn't slip into an answer unseen.
pub fn PanelTicks.of(self, line: Line) -> Tick { @by_version.get(line.version) else :marked }

// The charges that "Same as last time for all" may cover, whether or not their panel is shown.
pub fn Ticks.repeatable(self, lines: [Line]) -> List<Line> {
  lines.filter(line => not @is_held_back(line))
}

pub fn Ticks.is_held_back(self, line: Line) -> Bool { @held_back.has(line.version.id) }

pub fn Ticks.is_answer_begun(self, number: Int) -> Bool { @begun.has(number) }

// ## What its reader does

pub fn Ticks.set(edit self, number: Int, version: Version, is_ticked: Bool) {
  if edit @panels.get(number) is some(panel) {
    panel.by_version[version] = if is_ticked { :ticked } else { :unticked }
  }
}

// A panel's answer has been saved, so its box is empty again.
pub fn Ticks.end_answer(edit self, number: Int) { _ = @begun.swap_remove(number) }

// Once a panel's ticked charges have gone, what was left out is the whole question. But an answer
// that's still begun wasn't meant for those.
pub fn Ticks.tick_left_out(edit self, number: Int) {
  if not @is_answer_begun(number) and edit @panels.get(number) is some(panel) {
    for _, edit tick in panel.by_version {
      if tick is :unticked { tick = :ticked }
    }
  }
}

// For charges whose answer their reader takes back, or has given as for work.
pub fn Ticks.release(edit self, lines: [Line]) {
  for line in lines { _ = @held_back.swap_remove(line.version.id) }
}

// One that was called personal or unrecognized stays held back, in case that answer is sent back.
pub fn Ticks.release_those_for_work(edit self, answered: [Explanation]) {
  for explanation in answered {
    if explanation.answer.kind is :business { @release(explanation.lines) }
  }
}

// ## Following the screen

// These are now the panels on the screen. Any other is new if it comes back.
pub fn Ticks.show_only(edit self, drawn: Map<Int, List<Line>>) {
  @panels.retain((number, _) => drawn.has(number))
  @begun.retain(number => drawn.has(number))
  for number, lines in drawn {
    if not @panels.has(number) { @panels[number] = @in_panel(number, lines) }
  }
}

// Notes what a panel shows, whenever that has changed. Only this holds a charge back. It has to be
// given the latest lines, or finishing an answer would release the charges that it covered.
pub fn Ticks.remember(edit self, number: Int, lines: [Line], is_answer_begun: Bool) {
  _ = if is_answer_begun { @begun.add(number) } else { @begun.swap_remove(number) }
  was = @in_panel(number, lines)

  // Regrouping doesn't change a version, so a charge that has left could otherwise return ticked.
  now = PanelTicks(lines, line => was.of(line))
  for version, tick in now.by_version {
    is_held_back = is_answer_begun or tick is not :ticked
    _ = if is_held_back { @held_back.add(version.id) } else { @held_back.swap_remove(version.id) }
  }

  // Storing an equal one would draw a long panel again.
  if now != was { @panels[number] = now }
}

fn PanelTicks.new(lines: [Line], tick_of: fn(Line) -> Tick) -> PanelTicks {
  PanelTicks { by_version: Map.of(lines, line => (copy line.version, tick_of(line))) }
}
