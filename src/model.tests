// Plays made-up weeks at the office against the server, and against a plain model of the brief. The
// model says which requests are refused, and what everyone sees after each one.
import calls { Edit, Seen }
import random
import extra/data_table
import server/scenarios { TestClient, kill, start }
import ../share/money { Amount }
import ./answer { Kind, Words }
import ./answers
import ./board
import ./catalog { MerchantName }
import ./charge { Details, Version }
import ./charges
import ./earlier { Earlier }
import ./helpers { Office, details }
import ./ledger
import ./main { play }
import ./merchants { Listed, Naming, Preview }
import ./people { invited }
import ./questions { Repeat }
import ./shown { Explanation, Line, Question, Remark }

with scenarios

// Kim keeps the books, and Di has left.
type Who = ann | bo | kim | cy | di

table Spelling | text: Str        | letters: Str {
  shouted      | "UBER *TRIP 88"  | "ubertrip"
  renumbered   | "UBER *TRIP 99"  | "ubertrip"
  quiet        | "Uber *Trip 88"  | "ubertrip"
  spaced       | "UBER  *TRIP 88" | "ubertrip"
  tidy         | "Uber Trip"      | "ubertrip"
  other        | "Uber Eats #2"   | "ubereats"
  coded        | "UBER *TRIP K3X" | "ubertripkx"
  rival        | "Lyft 7"         | "lyft"
}

// The merchants that Kim may name. One has the very name of a charge that may not belong to it.
table Brand | title: Str {
  rides     | "Rides"
  meals     | "Meals"
  lyft      | "Lyft 7"
}

table Start | typed: Str  | letters: Str {
  short     | "uber"      | "uber"
  dashed    | "U-BER 1"   | "uber"
  trip      | "Uber Trip" | "ubertrip"
  code      | "ubertripk" | "ubertripk"
  eats      | "UBER E"    | "ubere"
  rival     | "Ly"        | "ly"
  number    | "76"        | ""
}

type Starts = List<Start> where it.size <= 2

// With so few, questions often tie, or add up to nothing.
table Price | cents: Int {
  fare      | 1_010
  refund    | -1_010
  double    | 2_020
  cent      | 1
  largest   | 999_999_999
}

type Day = Int where 1 <= it <= 3

data Typed { card: Who, spelling: Spelling, price: Price, day: Day }

// A pasted line copies the saved charge `pick`, as it is now or as it was first entered, and may
// differ from it in one way.
data Copied { pick: u8, is_as_entered: Bool, difference: Difference? }

type Difference = card(Who) | spelling(Spelling) | price(Price) | day(Day)

type Paste = List<Copied> where it.size <= 3

// A request is usually sent by the person who is asked.
type Sender = asked | bookkeeper | anyone(Who)

// Stands for the question that has the charge `pick`, as it was `age` steps ago. Each bit of
// `left_out` unticks one of its other charges. A `stray` is ticked too, whichever question it's in.
data Ticks { pick: u8, age: Age, left_out: u8, stray: u8? }

type Age = Int where 0 <= it <= 3

// An answer's `pick` counts back from the newest, and may find one that has been dropped.
type Step =
  | add(Typed)
  | paste(lines: Paste, skips_known: Bool)
  | explain(ticks: Ticks, sender: Sender, kind: Kind)
  | repeat(ticks: Ticks, sender: Sender)  // This is for all of that person's questions.
  | pass(ticks: Ticks, sender: Sender, to: Who)
  | correct(pick: u8, typed: Typed)
  | delete(pick: u8, age: Age)
  | take_back(pick: u8, sender: Sender)
  | send_back(pick: u8, to: Who?)  // With none, it goes to its writer.
  | book(pick: u8, is_booked: Bool)
  | name(brand: Brand, starts: Starts)  // This changes it if it's already named.
  | remove(Brand)
  | restart

type Steps = List<Step> where it.size <= 30

test "the server agrees with a plain model, whatever is done" (steps: Steps) {
  set_time_limit(5m)
  play(() => {
    var week = Week()
    for step in steps { _ = week.take_step(step) }
  })
}

// Generated lists are short, and seldom get a charge through several hands.
test "it still agrees after a long week, in which each request is both accepted and refused" {
  set_time_limit(5m)
  var rng = random.new(each(1, 2, 3))
  steps = List.filled_by(200, _ => likely_step(edit rng))
  play(() => {
    var week = Week(), outcomes = Set<(Text, Bool)>()
    for step in steps { _ = outcomes.add(week.take_step(step)) }
    for name in [
      "explain", "repeat", "pass", "correct", "delete", "take back", "send back", "book", "name",
      "remove",
    ] {
      expect outcomes.has((name, true)) and outcomes.has((name, false))
    }
  })
}

test "it agrees when a charge that was passed on has its card corrected twice" {
  play(() => {
    var week = Week()
    _ = week.take_step(:pass(Ticks { pick: 0, age: 0, left_out: 0, stray: none }, :asked, :bo))
    for card in [Who.bo, each(Who.ann, :cy)] {
      expect week.take_step(:correct(2, Typed { card, spelling: :tidy, price: :fare, day: 2 })).1
    }
  })
}

test "it agrees when a charge that was typed or pasted in is corrected, and pasted again" {
  play(() => {
    var week = Week()
    line = Copied { pick: 2, is_as_entered: true, difference: none }
    _ = week.take_step(:paste([line], false))
    pick = u8(each(2, 5))
    _ = week.take_step(:correct(pick, Typed { card: :bo, spelling: :tidy, price: :fare, day: 1 }))
    now = Copied { pick, is_as_entered: false, difference: none }
    _ = week.take_step(:paste(each<Paste>([line, line, line], [line, now, line]), true))
  })
}

test "it agrees when an answer is sent from before its charges were joined or parted" {
  play(() => {
    var week = Week()
    _ = week.take_step(:add(Typed { card: :ann, spelling: :coded, price: :fare, day: 1 }))
    _ = week.take_step(:name(:rides, [:short]))
    _ = week.take_step(each(Step.remove(:rides), :name(:meals, [:code]), :name(:meals, [:trip])))
    ticks = Ticks { pick: 0, age: Age(each(0..=2)), left_out: 0, stray: none }
    _ = week.take_step(:explain(ticks, :asked, :business))
    _ = week.take_step(:remove(each(Brand.rides, :meals)))
  })
}

test "it agrees when last time's words are sent for two questions, from before or after a change" {
  set_time_limit(5m)
  play(() => {
    var week = Week()
    all = Ticks { pick: 0, age: 0, left_out: 0, stray: none }
    coded = Step.add(Typed { card: :ann, spelling: :coded, price: :fare, day: 3 })
    for step in [coded, :explain(Ticks { ..all, pick: 3 }, :asked, :business), coded] {
      _ = week.take_step(step)
    }

    expect week.repeatable(all).size == 2
    _ = week.take_step(each(Step.restart, :name(:rides, [:short]), :take_back(0, :asked), coded))
    _ = week.take_step(:repeat(Ticks { ..all, age: Age(each(0, 1)) }, :asked))
  })
}

fn likely_step(edit rng: random.Rng) -> Step {
  (pick, recent) = (u8(rng.below(256)), u8(rng.below(3)))
  who = Who.all[rng.below(5)]
  sender = [Sender.asked, :asked, :asked, :bookkeeper, :anyone(Who.all[rng.below(5)])][rng.below(5)]
  age = Age(max(rng.below(7) - 3, 0))
  stray = if rng.below(6) == 0 { some(u8(rng.below(256))) } else { none }
  ticks = Ticks { pick, age, left_out: u8(rng.below(256) & rng.below(256)), stray }
  typed = Typed {
    card: [Who.ann, :ann, who][rng.below(3)],
    spelling: Spelling.all[rng.below(Spelling.all.size)],
    price: Price.all[rng.below(5)],
    day: 1 + rng.below(3),
  }

  match rng.below(59) {
    0..=5 => :add(typed)
    6..=13 => :explain(ticks, sender, [Kind.business, :business, :personal, :unknown][rng.below(4)])
    14..=21 => :pass(ticks, sender, who)
    22..=25 => :correct(pick, typed)
    26..=27 => :delete(pick, age)
    28..=31 => :take_back(recent, sender)
    32..=35 => :send_back(recent, if rng.below(2) == 0 { some(who) } else { none })
    36..=39 => :book(recent, rng.below(3) > 0)
    40..=43 => {
      lines = List.filled_by(3, _ => likely_line(edit rng, typed))
      :paste(Paste(lines), rng.below(4) > 0)
    }
    44..=49 => {
      starts = List.filled_by(1 + rng.below(2), _ => Start.all[rng.below(Start.all.size)])
      :name(Brand.all[rng.below(3)], Starts(starts))
    }
    50..=51 => :remove(Brand.all[rng.below(3)])
    52..=57 => :repeat(ticks, sender)
    else => :restart
  }
}

// With so few to pick from, a paste often has a line twice.
fn likely_line(edit rng: random.Rng, other: Typed) -> Copied {
  difference: Difference? = match rng.below(8) {
    0 => :card(other.card)
    1 => :price(other.price)
    2 => :day(other.day)
    3..=4 => :spelling(other.spelling)
    else => none
  }

  Copied { pick: u8(rng.below(3)), is_as_entered: rng.below(2) == 0, difference }
}

// ## The model

data Said {
  id: Text,
  writer: Who,
  kind: Kind,
  words: Text,
  is_booked: Bool = false,
  was_sent_back: Bool = false,
}

// A note that asks an answer's writer again quotes that answer.
data Noted { text: Text, quoted: Said? = none }

fn Noted.as_read_by(self, reader: Who) -> (Text, Text) {
  may_read = reader == :kim or @quoted?.writer == reader
  (@text, if may_read { @quoted?.words else "" } else { "" })
}

data Plain {
  id: Text,
  typed: Typed,
  entered: Typed,
  was_pasted: Bool = false,
  holder: Who,
  passers: List<Who> = [],
  notes: List<Noted> = [],
  answer_id: Text? = none,
  dropped_ids: List<Text> = [],
  changes: Int = 0,
  brand: Brand? = none,   // This is worked out after each step, so that an old screen has its own.
  offered: Text? = none,  // So is this.
  revision: Int = 0,      // This is copied from the server, only to be sent back.
}

fn Typed.is_like(self, other: Typed) -> Bool {
  @spelling.letters == other.spelling.letters
    and other == Typed { ..self, spelling: other.spelling }
}

fn Plain.payee(self) -> Text {
  if @brand is some(brand) { "named {brand.name}" } else { @typed.spelling.letters }
}

fn Plain.topic(self) -> (Who, Who, Text) { (@holder, @typed.card, @payee()) }

data Named { id: Text, brand: Brand, starts: List<Start> }

fn brand_of(named: [Named], spelling: Spelling) -> Brand? {
  named
    .flat_map(it => it.starts.map(start => (it.brand, start)))
    .filter(((_, start)) => spelling.letters.starts_with(start.letters))
    .max_by(((_, start)) => start.letters.size)?.0
}

fn Plain.version(self) -> Version { Version { id: @id, revision: @revision } }

fn Plain.may_go(self, to: Who) -> Bool { to != :di and to != @holder and not @passers.has(to) }

fn Plain.go(edit self, sender: Who, to: Who) {
  if sender == @holder { @passers.push(sender) }
  @holder = to
}

fn Plain.drop_answer(edit self, said: Said) {
  @answer_id = none
  @dropped_ids.push(said.id)
}

type Week {
  clients: List<TestClient>,
  ids: List<Text>,
  charges: List<Plain> = [],
  said: List<Said> = [],
  named: List<Named> = [],
  history: List<List<Plain>> = [],  // the charges after each step
}

// A week begins with a question of three charges, and an answer that covers two more.
fn Week.new() -> Week {
  (office, (_, di_id)) = (Office(), invited("Di"))
  office.kim.send(Server.people.set_disabled(di_id, true))
  var week = Week {
    clients: [office.ann, office.bo, office.kim, office.cy],
    ids: [office.ann_id, office.bo_id, office.kim_id, office.cy_id, di_id],
  }

  for price in Price.all {
    _ = week.take_step(:add(Typed { card: :ann, spelling: :tidy, price, day: 2 }))
  }

  ticks = Ticks { pick: 0, age: 0, left_out: 0b11100, stray: none }
  _ = week.take_step(:explain(ticks, :asked, :business))
  week
}

// Returns the step's name, and whether it was accepted.
fn Week.take_step(edit self, step: Step) -> (Text, Bool) {
  outcome = match step {
    :add(typed) => ("add", @add(typed))
    :paste(lines, skips_known) =>
      ("paste", @paste(lines.filter_map(it => @typed_of(it)), skips_known))
    :explain(ticks, sender, kind) => ("explain", @explain(@ticked(ticks), sender, kind))
    :repeat(ticks, sender) => ("repeat", @repeat(@repeatable(ticks), sender))
    :pass(ticks, sender, to) => ("pass", @pass(@ticked(ticks), sender, to))
    :correct(pick, typed) => ("correct", @correct(pick, typed))
    :delete(pick, age) => ("delete", @delete(pick, age))
    :take_back(pick, sender) => ("take back", @take_back(@recent(pick), sender))
    :send_back(pick, to) => ("send back", @send_back(@recent(pick), to))
    :book(pick, is_booked) => ("book", @book(@recent(pick), is_booked))
    :name(brand, starts) => ("name", @name(brand, starts))
    :remove(brand) => ("remove", @remove(brand))
    :restart => {
      kill()
      start([])
      ("restart", true)
    }
  }

  @regroup()
  for i in 0..@charges.size {
    @charges[i].offered = @last_words(@charges[i].holder, @charges[i])
  }

  @compare_questions()
  @compare_answers()
  @compare_ledger()
  @history.push(@charges)
  outcome
}

fn Week.add(edit self, typed: Typed) -> Bool {
  id = @client(:kim).send(Server.charges.add(@details_of(typed)))
  @charges.push(Plain { id, typed, entered: typed, holder: typed.card })
  true
}

// Whether each of these lines can have one of these charges to itself. This tries every way.
fn can_account_for(charges: [Plain], lines: [Typed]) -> Bool {
  line = lines.first() else return true
  charges.any(plain => {
    (plain.typed == line or (plain.was_pasted and plain.entered == line))
      and can_account_for(charges.filter(other => other.id != plain.id), lines[1..])
  })
}

// A line is skipped if it can be, along with the earlier ones that were.
fn Week.paste(edit self, lines: [Typed], skips_known: Bool) -> Bool {
  var skipped = List<Typed>(), is_skipped = List<Bool>()
  for typed in lines {
    is_known = skips_known and can_account_for(@charges, skipped + [typed])
    if is_known { skipped.push(typed) }
    is_skipped.push(is_known)
  }

  pasting = Server.charges.add_many(lines.map(it => @details_of(it)), skips_known)
  outcomes = @client(:kim).send(pasting)
  expect outcomes.map(it => it.is_skipped) == is_skipped
  for i, typed in lines {
    if is_skipped[i] {
      twin = @charges.first_where(it => it.id == outcomes[i].id) else panic("it's saved")
      expect outcomes[i].is_corrected == (twin.typed != typed)

      // Those that were never corrected are used up first.
      if twin.was_pasted and twin.typed != twin.entered {
        for plain in @charges.filter(it => it.typed == typed and it.entered == typed) {
          expect outcomes[..i].any(it => it.id == plain.id)
        }
      }
    } else {
      @charges.push(Plain {
        id: outcomes[i].id,
        typed,
        entered: typed,
        was_pasted: true,
        holder: typed.card,
      })
    }
  }

  true
}

fn Week.explain(edit self, ticked: [Plain], sender: Sender, kind: Kind) -> Bool {
  first = ticked.first() else return false
  (writer, words) = (sender.who(first.holder), "answer {@history.size}")
  explaining = Server.questions.explain(ticked.map(it => it.version()), kind, words)
  if not @may_explain(writer, ticked) { return @refuses(writer, explaining) }

  id = @client(writer).send(explaining)
  @said.push(Said { id, writer, kind, words })
  @change(ticked, plain => { plain.answer_id = id })
  true
}

// Each question gets the words that its screen offered, or else none of them does.
fn Week.repeat(edit self, listed: [List<Plain>], sender: Sender) -> Bool {
  writer = sender.who(listed.first()?.first()?.holder else :ann)
  repeats = listed.map(ticked => Repeat {
    ticked: ticked.map(it => it.version()),
    words: Words(ticked[0].offered else panic("it had words to offer")),
  })

  repeating = Server.questions.repeat_answers(repeats)
  is_fair = not listed.is_empty()
    and listed.all(ticked => @may_explain(writer, ticked))
    and listed.all(ticked => @as_now(ticked)[0].offered == ticked[0].offered)
    and Set.of(listed.map(ticked => @as_now(ticked)[0].topic())).size == listed.size
  if not is_fair { return @refuses(writer, repeating) }

  ids = @client(writer).send(repeating)
  expect ids.size == listed.size
  for i, id in ids {
    @said.push(Said { id, writer, kind: :business, words: repeats[i].words })
    @change(listed[i], plain => { plain.answer_id = id })
  }

  true
}

fn Week.may_explain(self, writer: Who, ticked: [Plain]) -> Bool {
  ticked.all(it => @is_as_shown(it) and it.holder == writer)
    and Set.of(@as_now(ticked).map(it => it.topic())).size == 1
}

fn Week.as_now(self, seen: [Plain]) -> List<Plain> {
  @charges.filter(now => seen.any(it => it.id == now.id))
}

fn Week.pass(edit self, ticked: [Plain], sender: Sender, to: Who) -> Bool {
  first = ticked.first() else return false
  (who, note) = (sender.who(first.holder), "note {@history.size}")
  passing = Server.questions.pass_on(ticked.map(it => it.version()), @id(to), note)
  is_fair =
    ticked.all(it => @is_as_shown(it) and (who == it.holder or who == :kim) and it.may_go(to))
  if not is_fair { return @refuses(who, passing) }

  _ = @client(who).send(passing)
  @change(ticked, plain => {
    plain.go(who, to)
    plain.notes.push(Noted { text: note })
  })

  true
}

fn Week.correct(edit self, pick: u8, typed: Typed) -> Bool {
  was = picked(@charges, pick) else return false
  correcting = Server.charges.correct(was.id, Edit.of(@details_of(was.typed), @details_of(typed)))
  if was.answer_id is not none { return @refuses(:kim, correcting) }

  _ = @client(:kim).send(correcting)
  if typed == was.typed { return true }
  @change([was], plain => {
    if plain.holder == plain.typed.card and not plain.passers.has(typed.card) {
      plain.holder = typed.card
    }

    plain.typed = typed
  })

  true
}

fn Week.delete(edit self, pick: u8, age: Age) -> Bool {
  seen = picked(@as_of(age), pick) else return false
  deleting = Server.charges.delete(seen.version())
  if not @is_as_shown(seen) { return @refuses(:kim, deleting) }

  @client(:kim).send(deleting)
  @charges.retain(it => it.id != seen.id)
  true
}

fn Week.take_back(edit self, said: Said, sender: Sender) -> Bool {
  (who, covered) = (sender.who(said.writer), @covered_by(said))
  taking = Server.answers.take_back(said.id)
  if covered.is_empty() or said.is_booked or who != said.writer { return @refuses(who, taking) }

  @client(who).send(taking)
  @change(covered, plain => plain.drop_answer(said))
  true
}

fn Week.send_back(edit self, said: Said, other: Who?) -> Bool {
  (to, covered, note) = (other else said.writer, @covered_by(said), "note {@history.size}")
  sending = Server.answers.send_back(said.id, @id(to), note)
  may_go = to == said.writer or covered.all(it => it.may_go(to))
  if covered.is_empty() or said.is_booked or not may_go { return @refuses(:kim, sending) }

  @client(:kim).send(sending)
  @change(covered, plain => {
    if to != plain.holder { plain.go(:kim, to) }
    plain.drop_answer(said)
    plain.notes.push(Noted {
      text: note,
      quoted: if to == said.writer { some(said) } else { none },
    })
  })

  for edit any_said in @said {
    if any_said.id == said.id { any_said.was_sent_back = true }
  }

  true
}

fn Week.book(edit self, said: Said, is_booked: Bool) -> Bool {
  booking = Server.answers.set_booked(said.id, is_booked)
  if @covered_by(said).is_empty() { return @refuses(:kim, booking) }

  @client(:kim).send(booking)
  for edit other in @said {
    if other.id == said.id { other.is_booked = is_booked }
  }

  true
}

fn Week.name(edit self, brand: Brand, starts: [Start]) -> Bool {
  (was, others) =
    (@named.first_where(it => it.brand == brand), @named.filter(it => it.brand != brand))
  naming = naming_of(brand, starts)
  previewing = Server.merchants.preview(was?.id, naming.beginnings)
  is_fair = not starts.is_empty() and starts.all(start => {
    start.letters != ""
      and not others.any(other => other.starts.any(it => it.letters == start.letters))
  })

  if not is_fair {
    _ = @refuses(:kim, previewing)
    if was is some(saved) { return @refuses(:kim, saved.changing_to(naming)) }
    return @refuses(:kim, Server.merchants.add(naming))
  }

  preview = @client(:kim).send(previewing)
  id = if was is some(saved) {
    _ = @client(:kim).send(saved.changing_to(naming))
    copy saved.id
  } else {
    @client(:kim).send(Server.merchants.add(naming))
  }

  once_each = starts.group_by(it => Text(it.letters)).values().map(same => same[0])
  @become(others + [Named { id, brand, starts: once_each }], brand, preview)
  true
}

fn Week.remove(edit self, brand: Brand) -> Bool {
  was = @named.first_where(it => it.brand == brand)
  listed = Listed { id: was?.id else "gone", naming: naming_of(brand, was?.starts else []) }
  removing = Server.merchants.remove(Seen.of(listed))
  if was is none { return @refuses(:kim, removing) }

  preview = @client(:kim).send(Server.merchants.preview_removal(listed.id))
  @client(:kim).send(removing)
  @become(@named.filter(it => it.brand != brand), brand, preview)
  true
}

fn naming_of(brand: Brand, starts: [Start]) -> Naming {
  Naming { name: MerchantName(brand.title), beginnings: starts.map(it => it.typed).join("\n") }
}

fn Named.changing_to(self, naming: Naming) -> calls.ExportCall<Naming> {
  Server.merchants.change(@id, Edit.of(naming_of(@brand, @starts), naming))
}

// Takes these as the merchants, and sees that the preview foretold what that does to `brand`.
fn Week.become(edit self, named: List<Named>, brand: Brand, preview: Preview) {
  (texts_before, questions_before) = (@texts_of(brand), @question_count())
  @named = named
  @regroup()
  expect preview == Preview {
    gained: @texts_of(brand).filter(text => not texts_before.has(text)),
    lost: texts_before.filter(text => not @texts_of(brand).has(text)),
    questions_before,
    questions_after: @question_count(),
  }
}

fn Week.regroup(edit self) {
  for i in 0..@charges.size {
    @charges[i].brand = brand_of(@named, @charges[i].typed.spelling)
  }
}

fn Week.texts_of(self, brand: Brand) -> List<Text> {
  texts = @charges.filter(it => it.brand == brand).map(it => Text(it.typed.spelling.text))
  Set.of(texts).into_list().sorted()
}

fn Week.question_count(self) -> Int {
  Set.of(@charges.filter(it => it.answer_id is none).map(it => it.topic())).size
}

// A 500 wouldn't do, since that means that only a rule in `State` stopped it. Returns false.
fn Week.refuses<T: Owned>(self, who: Who, call: calls.ExportCall<T>) -> Bool {
  expect @client(who).send(call) fails e and e.kind is :invalid | :forbidden | :not_found
  false
}

fn Week.change(edit self, chosen: [Plain], make_edit: fn(edit Plain)) {
  for edit plain in @charges {
    if chosen.any(it => it.id == plain.id) {
      make_edit(edit plain)
      plain.changes += 1
    }
  }
}

fn Week.ticked(self, ticks: Ticks) -> List<Plain> {
  open = @as_of(ticks.age).filter(it => it.answer_id is none)
  chosen = picked(open, ticks.pick) else return []
  var ticked = List<Plain>()
  for position, plain in open.filter(it => it.topic() == chosen.topic()) {
    is_left_out = (ticks.left_out >> (position % 8)) & 1 == 1
    if plain.id == chosen.id or not is_left_out { ticked.push(plain) }
  }

  if ticks.stray is some(pick) and picked(@as_of(ticks.age), pick) is some(stray) {
    ticked.push(stray)
  }

  ticked
}

// The ticked charges of each question that had words to offer, for whoever had the charge `pick`.
fn Week.repeatable(self, ticks: Ticks) -> List<List<Plain>> {
  open = @as_of(ticks.age).filter(it => it.answer_id is none and it.offered is not none)
  chosen = picked(open, ticks.pick) else return []
  var ticked = List<Plain>()
  for position, plain in open.filter(it => it.holder == chosen.holder) {
    if (ticks.left_out >> (position % 8)) & 1 == 0 { ticked.push(plain) }
  }

  ticked.group_by(it => it.topic()).values()
}

fn Week.typed_of(self, line: Copied) -> Typed? {
  plain = try picked(@charges, line.pick)
  typed = if line.is_as_entered { plain.entered } else { plain.typed }
  match line.difference {
    none => typed
    some(:card(card)) => Typed { ..typed, card }
    some(:spelling(spelling)) => Typed { ..typed, spelling }
    some(:price(price)) => Typed { ..typed, price }
    some(:day(day)) => Typed { ..typed, day }
  }
}

fn picked(charges: [Plain], pick: u8) -> Plain? {
  if charges.is_empty() { none } else { charges[Int(pick) % charges.size] }
}

fn Week.as_of(self, age: Age) -> List<Plain> { @history[@history.size - 1 - age] }

fn Week.recent(self, pick: u8) -> Said { @said[@said.size - 1 - Int(pick) % @said.size] }

fn Week.is_as_shown(self, seen: Plain) -> Bool {
  @charges.any(it => it.id == seen.id and it.changes == seen.changes and it.answer_id is none)
}

fn Week.covered_by(self, said: Said) -> List<Plain> {
  by_date(@charges.filter(it => it.answer_id == said.id))
}

// Di can't sign in, so Kim tries in her place.
fn Sender.who(self, asked: Who) -> Who {
  who = match self {
    :asked => asked
    :bookkeeper => Who.kim
    :anyone(someone) => someone
  }

  if who == :di { :kim } else { who }
}

fn Week.client(self, who: Who) -> TestClient { @clients[Int(who)] }

fn Week.id(self, who: Who) -> Text { @ids[Int(who)] }

fn Week.details_of(self, typed: Typed) -> Details {
  amount = Amount.units(typed.price.cents)
  details(@id(typed.card), typed.spelling.text, amount, date: "2027-02-0{typed.day}")
}

// ## What everyone should see

fn by_date(charges: [Plain]) -> List<Plain> { charges.sorted_by(it => it.typed.day) }

fn total(charges: [Plain]) -> Int { charges.sum(it => it.typed.price.cents) }

fn Week.compare_questions(self) {
  desks = @client(:kim).send(Server.board.desks())
  open = by_date(@charges.filter(it => it.answer_id is none))
  expect desks.map(it => it.id).sorted()
    == Set.of(open.map(it => @id(it.holder))).into_list().sorted()
  expect desks.is_sorted_by(desk => -desk.total.units)
  for who in Who.all {
    held = open.filter(it => it.holder == who)
    expected = held
      .group_by(it => it.topic())
      .values()
      .sorted_by(question => -question.sum(it => it.typed.price.cents.abs()))
    if who != :di {
      mine = @client(who).send(Server.questions.mine())
      @compare_list(who, mine, expected)
      expect mine.map(it => copy it.last_answer) == expected.map(it => @last_words(who, it[0]))
    }

    if desks.first_where(it => it.id == @id(who)) is some(desk) {
      @compare_list(:kim, desk.questions, expected)
      expect desk.total.units == total(held) and desk.has_left == (who == :di)
    }
  }
}

fn Week.last_words(self, who: Who, open: Plain) -> Text? {
  @said.last_where(said => {
    said.writer == who
      and said.kind is :business
      and @covered_by(said).any(it => it.payee() == open.payee())
  })?.words
}

// Without a merchant's name, a title is some charge's text, or the start of it.
fn compare_title(title: Str, charges: [Plain]) {
  if charges[0].brand is some(brand) and charges.all(it => it.brand == brand) {
    expect title == brand.title
  } else {
    expect not title.is_empty() and charges.any(it => it.typed.spelling.text.starts_with(title))
  }
}

fn Week.compare_list(self, reader: Who, sent: [Question], expected: [List<Plain>]) {
  expect sent.size == expected.size and Set.of(sent.map(it => it.id)).size == sent.size
  for i, question in sent {
    first = expected[i][0]
    @compare_lines(question.lines, expected[i])
    compare_title(question.title, expected[i])
    expect question.is_named == (first.brand is not none)
    expect question.total.units == total(expected[i])
    expect question.cardholder.lower_ascii() == first.typed.card.name
    expect question.is_own_card == (first.holder == first.typed.card)
    expect question.remarks.flat_map(it => List.filled(it.charge_count, as_read(it))).sorted()
      == expected[i].flat_map(it => it.notes.map(note => note.as_read_by(reader))).sorted()
  }
}

fn as_read(remark: Remark) -> (Text, Text) {
  (remark.text, if remark.reason is :asked_again(words) { Text(words) } else { "" })
}

fn Week.compare_lines(self, sent: [Line], expected: [Plain]) {
  expect sent.map(it => it.version.id) == expected.map(it => it.id)
  for i, line in sent {
    Details { date, merchant, amount, .. } = @details_of(expected[i].typed)
    expect line.date == date and line.merchant == merchant and line.amount == amount
    expect line.passed_by == expected[i].passers.map(who => @id(who))
  }
}

fn Week.compare_answers(self) {
  standing = @said.filter(said => not @covered_by(said).is_empty())
  to_book = @client(:kim).send(Server.answers.to_book())
  unbooked = standing.filter(it => not it.is_booked)
  @compare_explanations(to_book.map(it => copy it.explanation), unbooked)
  for i, waiting in to_book { @compare_earlier(waiting.earlier, @covered_by(unbooked[i])) }
  for who in [Who.ann, :bo, :kim, :cy] {
    own = standing.filter(it => it.writer == who).reversed()
    expected = own.first_items(5) + own[min(5, own.size)..].filter(it => not it.is_booked)
    @compare_explanations(@client(who).send(Server.answers.mine()), expected)
  }
}

fn Week.compare_explanations(self, sent: [Explanation], expected: [Said]) {
  expect sent.map(it => it.answer.id) == expected.map(it => it.id)
  for i, explanation in sent {
    (answer, said) = (explanation.answer, expected[i])
    expect answer.kind == said.kind and answer.text == said.words
    expect answer.is_booked == said.is_booked and explanation.writer_id == @id(said.writer)
    @compare_lines(explanation.lines, @covered_by(said))
    compare_title(explanation.title, @covered_by(said))
    expect explanation.total.units == total(@covered_by(said))
  }
}

fn Week.compare_earlier(self, sent: [Earlier], charges: [Plain]) {
  expected = @said.filter(said => charges.any(it => it.dropped_ids.has(said.id)))
  expect sent.map(it => it.id) == expected.map(it => it.id)
  for i, shown in sent {
    said = expected[i]
    expect shown.writer.lower_ascii() == said.writer.name
    expect shown.kind == said.kind and shown.text == said.words
    expect shown.sent_back_by == if said.was_sent_back { some("Kim") } else { none }
    expect shown.charge_count == charges.count(it => it.dropped_ids.has(said.id))
  }
}

// This also notes each charge's revision, as a screen would.
fn Week.compare_ledger(edit self) {
  found = @client(:kim).send(Server.ledger.search(data_table.Query { page_size: 100 }))
  expect found.page.rows.size == @charges.size and found.total.units == total(@charges)
  for i in 0..@charges.size {
    plain = copy @charges[i]
    entry = found.page.rows.first_where(it => it.version.id == plain.id) else panic("it's listed")
    is_booked = @said.any(it => plain.answer_id == it.id and it.is_booked)
    expect entry.details == @details_of(plain.typed) and entry.asked_id == @id(plain.holder)
    expect entry.answer_id == plain.answer_id and (entry.status is :booked) == is_booked
    expect entry.may_be_duplicate == (@charges.count(it => it.typed.is_like(plain.typed)) > 1)
    expect entry.named_merchant == plain.brand.map(it => Text(it.title))
    @compare_earlier(entry.earlier, [plain])
    @charges[i].revision = entry.version.revision
  }
}
