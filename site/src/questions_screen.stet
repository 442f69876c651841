// Someone's own questions, a few at a time.
import icons { Icon }
import ../../src/answers
import ../../src/questions
import ../../src/shown { Question }
import ./figures { charge_count, dollars, question_count }
import ./my_answers { MyAnswers }
import ./question_card { QuestionCard }
import ./shell { Shell }

const a_few = 3

view QuestionsScreen() at "/questions" in Shell {
  live mine = await Server.questions.mine()
  live my_answers = await Server.answers.mine()

  <title>"Your questions"</title>
  <main class="flow reading">
    if @mine.is_empty() {
      <h1>"Your questions"</h1>
      <div class="empty">
        <Icon name={icons.coffee}/>
        <h2>"Nothing to explain"</h2>
        <p>"When the bookkeeper has a question about a card charge, it will be here."</p>
      </div>
    } else {
      <QuestionList all={@mine}/>
    }
    <MyAnswers explanations={@my_answers}/>
  </main>
}

view QuestionList(all: List<Question>) {
  var shows_all = false

  // A question that they've begun on stays, even if a larger one arrives and takes its place.
  var begun = Set<Text>()

  live leading = all[..min(a_few, all.size)].map(question => question.id)
  live later = all.filter(it => not (@shows_all or @leading.has(it.id) or @begun.has(it.id)))

  <header>
    <hgroup>
      <h1>"Your questions"</h1>
      <p>{summary(all)}</p>
    </hgroup>
  </header>
  for question in all if not @later.any(it => it.id == question.id) {
    <QuestionCard question={question} on.focusin={_ = @begun.add(question.id)}/>
  }
  if not @later.is_empty() {
    <div class="row later">
      <p class="muted">"Still to come: {summary(@later)}"</p>
      <button class="end" on.click={@shows_all = true}>"Show the rest"</button>
    </div>
  }
}

fn summary(list: [Question]) -> Text {
  charges = charge_count(list.sum(question => question.lines.size))
  "{question_count(list.size)} about {charges}, {dollars(list.sum(question => question.total))} in all"
}
