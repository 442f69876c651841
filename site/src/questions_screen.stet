// Someone's own questions, a few at a time.
import icons { Icon }
import ../../src/answer { Words }
import ../../src/answers
import ../../src/questions
import ../../src/shown { Line, Question }
import ./panel_numbers { PanelNumbers, Contents }
import ./figures { charge_count, dollars, question_count }
import ./my_answers { MyAnswers }
import ./question_panel { QuestionPanel }
import ./repeat_all { Offer, RepeatAll }
import ./shell { Shell }

const a_few = 3

view QuestionsScreen() at "/questions" in Shell {
  // These mustn't be awaited. Back would then show their old results, and start the screen over if
  // they had changed, undoing whatever was chosen meanwhile.
  live mine = Server.questions.mine()
  live my_answers = Server.answers.mine()

  // The ids of the charges that were unticked, or in a question that was begun, when a panel last
  // showed them. These outlast their panels, so that nobody else's change can tick one.
  var held = Set<Text>()

  // One that was called personal or unrecognized stays held, in case that answer is sent back.
  task release_those_for_work {
    restart on @my_answers

    for explanation in @my_answers else [] {
      if explanation.answer.kind is :business { release(edit @held, explanation.lines) }
    }
  }

  <title>"Your questions"</title>
  <main class="flow reading">
    if @mine is some(all) {
      if all.is_empty() {
        <h1>"Your questions"</h1>
        <div class="empty">
          <Icon name={icons.coffee}/>
          <h2>"Nothing to explain"</h2>
          <p>"When the bookkeeper has a question about a card charge, it will be here."</p>
        </div>
      } else {
        <QuestionList all={all} held={edit @held}/>
      }
      <MyAnswers explanations={@my_answers else []} on.take_back={release(edit @held, value)}/>
    } else {
      <h1>"Your questions"</h1>
      <p class="muted" role="status">{@mine.failure?.message else "Getting your questions…"}</p>
    }
  </main>
}

view QuestionList(all: List<Question>, edit held: Set<Text>) {
  var shows_all = false
  var last_numbers = PanelNumbers(all.map(contents))

  // A panel that they've touched stays, even if a larger one arrives and takes its place. In
  // Safari, a click on a button or a checkbox doesn't give it the focus.
  var kept_in_sight = Set<Int>()

  // By panel, for "Same as last time for all".
  var times_repeated = Map<Int, Int>()

  live numbers = @last_numbers.after(all.map(contents))
  live leading = all[..min(a_few, all.size)].map(question => question.id)
  live later = all.filter(it => not is_drawn(it))
  live offers = all.filter_map(it => offer_for(it))

  // A held charge that changes question stays in sight.
  task follow_regrouping {
    restart on all

    for question in all.map(contents) {
      panel = @numbers.of(question.id)
      if question.charge_ids.any(id => @held.has(id) and @last_numbers.of_charge(id) != panel) {
        _ = @kept_in_sight.add(panel)
      }
    }

    @last_numbers = copy @numbers
  }

  fn is_drawn(question: Question) -> Bool {
    @shows_all or @leading.has(question.id) or @kept_in_sight.has(@numbers.of(question.id))
  }

  fn not_held(question: Question) -> List<Line> {
    question.lines.filter(line => not @held.has(line.version.id))
  }

  fn hold_all_but(question: Question, repeatable: [Line]) {
    for line in question.lines { _ = @held.add(line.version.id) }
    release(edit @held, repeatable)
  }

  fn offer_for(question: Question) -> Offer? {
    words = Words(try question.last_answer)
    lines = not_held(question)
    if lines.is_empty() {
      none
    } else {
      Offer { question, panel: @numbers.of(question.id), lines, words }
    }
  }

  <header>
    <hgroup>
      <h1>"Your questions"</h1>
      <p>{summary(all)}</p>
    </hgroup>
    <RepeatAll
      offers={@offers}
      on.done={for offer in value { @times_repeated.get_or_insert(offer.panel, 0) += 1 }}
    />
  </header>
  for question in all if is_drawn(question) key @numbers.of(question.id) {
    panel = @numbers.of(question.id)
    <QuestionPanel
      question={question}
      first_ticked={not_held(question)}
      times_repeated={@times_repeated.get(panel) else 0}
      on.repeatable={hold_all_but(question, value)}
      on.focusin={_ = @kept_in_sight.add(panel)}
      on.pointerup={_ = @kept_in_sight.add(panel)}
    />
  }
  if not @later.is_empty() {
    <div class="row later">
      <p class="muted">"Still to come: {summary(@later)}"</p>
      <button class="end" on.click={@shows_all = true}>"Show the rest"</button>
    </div>
  }
}

fn contents(question: Question) -> Contents {
  Contents { id: question.id, charge_ids: question.lines.map(line => copy line.version.id) }
}

fn release(edit held: Set<Text>, lines: [Line]) {
  for line in lines { _ = held.swap_remove(line.version.id) }
}

fn summary(list: [Question]) -> Text {
  charges = charge_count(list.sum(question => question.lines.size))
  "{question_count(list.size)} about {charges}, {dollars(list.sum(question => question.total))} in all"
}
