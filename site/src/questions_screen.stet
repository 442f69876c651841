// Someone's own questions, a few at a time.
import icons { Icon }
import ../../src/answer { Words }
import ../../src/answers
import ../../src/questions
import ../../src/shown { Line, Question }
import ./figures { charge_count, dollars, question_count }
import ./my_answers { MyAnswers }
import ./question_card { QuestionCard }
import ./repeat_all { Offer, RepeatAll }
import ./shell { Shell }

const a_few = 3

view QuestionsScreen() at "/questions" in Shell {
  // These mustn't be awaited. Back would then show their old results, and start the screen over if
  // they had changed, undoing whatever was chosen meanwhile.
  live mine = Server.questions.mine()
  live my_answers = Server.answers.mine()

  <title>"Your questions"</title>
  <main class="flow reading">
    if @mine is some(all) {
      if all.is_empty() {
        <h1>"Your questions"</h1>
        <div class="empty">
          <Icon name={icons.coffee}/>
          <h2>"Nothing to explain"</h2>
          <p>"When the bookkeeper has a question about a card charge, it will be here."</p>
        </div>
      } else {
        <QuestionList all={all}/>
      }
      <MyAnswers explanations={@my_answers else []}/>
    } else {
      <h1>"Your questions"</h1>
      <p class="muted" role="status">{@mine.failure?.message else "Getting your questions…"}</p>
    }
  </main>
}

view QuestionList(all: List<Question>) {
  var shows_all = false

  // A question that they've begun on stays, even if a larger one arrives and takes its place. In
  // Safari, a click on a button or a checkbox doesn't give it the focus.
  var begun = Set<Text>()

  // By question id, for "Same as last time for all".
  var repeatable = Map<Text, List<Line>>()
  var times_repeated = Map<Text, Int>()

  live leading = all[..min(a_few, all.size)].map(question => question.id)
  live later = all.filter(it => not is_drawn(it))
  live offers = all.filter_map(it => offer_for(it))

  fn is_drawn(question: Question) -> Bool {
    @shows_all or @leading.has(question.id) or @begun.has(question.id)
  }

  // Until a card says otherwise, nothing is written in it and every charge is ticked.
  fn offer_for(question: Question) -> Offer? {
    words = try question.last_answer
    lines = if is_drawn(question) and @repeatable.get(question.id) is some(reported) {
      copy reported
    } else {
      copy question.lines
    }

    if lines.is_empty() { none } else { Offer { question, lines, words: Words(words) } }
  }

  <header>
    <hgroup>
      <h1>"Your questions"</h1>
      <p>{summary(all)}</p>
    </hgroup>
    <RepeatAll
      offers={@offers}
      on.done={for offer in value { @times_repeated.get_or_insert(offer.question.id, 0) += 1 }}
    />
  </header>
  for question in all if is_drawn(question) {
    <QuestionCard
      question={question}
      times_repeated={@times_repeated.get(question.id) else 0}
      on.repeatable={@repeatable[question.id] = value}
      on.focusin={_ = @begun.add(question.id)}
      on.pointerup={_ = @begun.add(question.id)}
    />
  }
  if not @later.is_empty() {
    <div class="row later">
      <p class="muted">"Still to come: {summary(@later)}"</p>
      <button class="end" on.click={@shows_all = true}>"Show the rest"</button>
    </div>
  }
}

fn summary(list: [Question]) -> Text {
  charges = charge_count(list.sum(question => question.lines.size))
  "{question_count(list.size)} about {charges}, {dollars(list.sum(question => question.total))} in all"
}
