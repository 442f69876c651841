// Where the bookkeeper starts: what's open, and what has come back.
import icons { Icon }
import locale
import ../../src/answers
import ../../src/board { Desk }
import ../../src/shown { Explanation }
import ./desk_panel { DeskPanel }
import ./figures { charge_count, dollars, question_count }
import ./merchant_dialogs { NamingDialog }
import ./shell { Shell }

view BoardScreen() at "/board" in Shell {
  live desks = await Server.board.desks()
  live to_book = await Server.answers.to_book()

  // The dialog is here, since saving it takes away the question that it came from.
  var naming_title: Text? = none

  <title>"The board"</title>
  <main class="flow">
    <header>
      <hgroup>
        <h1>"The board"</h1>
        <p>"What's still unexplained, and who is being asked."</p>
      </hgroup>
      <a class="button primary" href="/add"><Icon name={icons.plus}/>"Add charges"</a>
    </header>
    <Figures desks={@desks} to_book={@to_book.map(it => copy it.explanation)}/>
    if @desks.is_empty() {
      <div class="empty">
        <Icon name={icons.circle_check_big}/>
        <h2>"No open charges"</h2>
        <p>
          "Add the charges that you can't place, and each cardholder gets a few questions. If they aren't here yet, "
          <a href="/people">"invite them"</a>
          "."
        </p>
      </div>
    }
    <div class="desks">
      for desk in @desks { <DeskPanel desk={desk} on.name={@naming_title = value}/> }
    </div>
    if @naming_title is some(title) {
      <NamingDialog title={title} on.close={@naming_title = none}/>
    }
  </main>
}

view Figures(desks: List<Desk>, to_book: List<Explanation>) {
  live questions = desks.flat_map(desk => copy desk.questions)
  live dates = @questions.flat_map(question => question.lines.map(line => line.date))
  live unknown = to_book.count(it => it.answer.kind is :unknown)

  <dl class="stats">
    <div>
      <dt>"Still open"</dt>
      <dd>{dollars(desks.sum(desk => desk.total))}</dd>
      <dd>"{charge_count(@dates.size)} in {question_count(@questions.size)}"</dd>
    </div>
    <div>
      <dt>"Answered, to book"</dt>
      <dd>{dollars(to_book.sum(it => it.total))}</dd>
      <dd>
        <a href="/answers">{to_book.size.with_noun("answer", "answers")}</a>
        if @unknown > 0 { <span class="danger">", {@unknown} not recognized"</span> }
      </dd>
    </div>
    if @dates.min() is some(oldest) {
      <div>
        <dt>"Oldest open charge"</dt>
        <dd>{locale.date(oldest)}</dd>
        <dd>"Waiting on {desks.size.with_noun("person", "people")} in all"</dd>
      </div>
    }
  </dl>
}
