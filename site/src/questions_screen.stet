// Someone's own questions, a few at a time.
import icons { Icon }
import ../../src/answer { Words }
import ../../src/answers
import ../../src/questions
import ../../src/shown { Line, Question }
import ./figures { charge_count, dollars, question_count }
import ./my_answers { MyAnswers }
import ./panel_numbers { PanelNumbers, Contents }
import ./question_panel { QuestionPanel }
import ./repeat_all { Offer, RepeatAll }
import ./shell { Shell }
import ./ticks { Ticks }

const a_few = 3

view QuestionsScreen() at "/questions" in Shell {
  // These mustn't be awaited. Back would then show their old results, and start the screen over if
  // they had changed, undoing whatever was chosen meanwhile.
  live mine = Server.questions.mine()
  live my_answers = Server.answers.mine()

  // This has to be a var of the view that draws the panels. If it were passed down to one as an
  // `edit` parameter, each tick would draw every panel again.
  var ticks = Ticks()
  var last_numbers = PanelNumbers([])
  var shows_all = false

  // A panel that they've touched stays, even if a larger one arrives and takes its place. In
  // Safari, a click on a button or a checkbox doesn't give it the focus.
  var kept_in_sight = Set<Int>()

  // The panel whose "Pass to someone else" dialog is open.
  var passing: Int? = none

  // The server draws this screen first, and runs no tasks. So these don't wait for the ones below.
  live all = @mine else []
  live numbers = @last_numbers.after(@all.map(contents))
  live leading = @all[..min(a_few, @all.size)].map(question => question.id)
  live later = @all.filter(it => not is_drawn(it))
  live offers = @all.filter_map(it => offer_for(it))

  task follow_answers {
    restart on @my_answers

    @ticks.release_those_for_work(@my_answers else [])
  }

  task follow_questions {
    restart on @all, @shows_all

    if @all.is_empty() { @shows_all = false }
    var drawn = Map<Int, List<Line>>()
    for question in @all {
      number = @numbers.of(question.id)
      if has_gained_held_back(question, number) { _ = @kept_in_sight.add(number) }
      if is_drawn(question) { drawn[number] = question.lines }
    }

    @ticks.show_only(drawn)
    @last_numbers = copy @numbers
  }

  // A screen that had no questions starts with just the first few.
  fn has_gained_held_back(question: Question, number: Int) -> Bool {
    not @last_numbers.is_empty() and question.lines.any(line => {
      @ticks.is_held_back(line) and @last_numbers.of_charge(line.version.id) != number
    })
  }

  fn is_drawn(question: Question) -> Bool {
    @shows_all or @leading.has(question.id) or @kept_in_sight.has(@numbers.of(question.id))
  }

  fn offer_for(question: Question) -> Offer? {
    words = Words(try question.last_answer)
    lines = @ticks.repeatable(question.lines)
    if lines.is_empty() { return none }
    Offer { question, panel: @numbers.of(question.id), lines, words }
  }

  fn close_dialog(number: Int) {
    if @passing == number { @passing = none }
  }

  // A panel's ticked charges have gone, and a dialog that's still open was for those.
  fn finish(number: Int) {
    @ticks.tick_left_out(number)
    close_dialog(number)
  }

  fn finish_explaining(number: Int) {
    @ticks.end_answer(number)
    finish(number)
  }

  // They may have begun an answer while the reply was on its way.
  fn finish_repeating(answered: List<Offer>) {
    for offer in answered {
      if not @ticks.is_answer_begun(offer.panel) { finish(offer.panel) }
    }
  }

  <title>"Your questions"</title>
  <main class="flow reading">
    if @mine is none {
      <h1>"Your questions"</h1>
      <p class="muted" role="status">{@mine.failure?.message else "Getting your questions…"}</p>
    } else {
      if @all.is_empty() {
        <NothingToExplain/>
      } else {
        <header>
          <hgroup>
            <h1>"Your questions"</h1>
            <p>{summary(@all)}</p>
          </hgroup>
          <RepeatAll offers={@offers} on.done={finish_repeating(value)}/>
        </header>
      }
      for question in @all if is_drawn(question) key @numbers.of(question.id) {
        number = @numbers.of(question.id)
        <QuestionPanel
          question={question}
          ticks={@ticks.in_panel(number, question.lines)}
          is_passing={@passing == number}
          on.show={@ticks.remember(number, question.lines, value)}
          on.tick={@ticks.set(number, value.0, value.1)}
          on.explained={finish_explaining(number)}
          on.passing={if value { @passing = number } else { close_dialog(number) }}
          on.passed={finish(number)}
          on.focusin={_ = @kept_in_sight.add(number)}
          on.pointerup={_ = @kept_in_sight.add(number)}
        />
      }
      if not @later.is_empty() {
        <div class="row later">
          <p class="muted">"Still to come: {summary(@later)}"</p>
          <button class="end" on.click={@shows_all = true}>"Show the rest"</button>
        </div>
      }
      <MyAnswers explanations={@my_answers else []} on.take_back={@ticks.release(value)}/>
    }
  </main>
}

view NothingToExplain() {
  <h1>"Your questions"</h1>
  <div class="empty">
    <Icon name={icons.coffee}/>
    <h2>"Nothing to explain"</h2>
    <p>"When the bookkeeper has a question about a card charge, it will be here."</p>
  </div>
}

fn contents(question: Question) -> Contents {
  Contents { id: question.id, charge_ids: question.lines.map(line => copy line.version.id) }
}

fn summary(list: [Question]) -> Text {
  charges = charge_count(list.sum(question => question.lines.size))
  "{question_count(list.size)} about {charges}, {dollars(list.sum(question => question.total))} in all"
}
