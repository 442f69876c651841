// One question, as the person who is asked sees it.
import locale
import ../../src/answer { Kind }
import ../../src/charge { Version }
import ../../src/shown { Line, Question }
import ./answer_form { AnswerForm }
import ./figures { charge_count, dollars }
import ./lines { LineParts }
import ./pass_dialog { PassDialog }
import ./remarks { Remarks }

// Any charge that isn't in `first_ticked` starts out marked and unticked. `on.repeatable` is told
// which charges "Same as last time for all" may cover, and `times_repeated` goes up each time that
// it has covered them.
pub view QuestionPanel(
  question: Question,
  first_ticked: List<Line>,
  times_repeated: Int,
  on.repeatable: List<Line>,
  ...article,
) {
  // A charge that joins this panel while it's open, or is corrected, isn't in either list. So it
  // shows up marked and unticked, and an answer that's half written can't come to cover it
  // unnoticed.
  var noticed = first_ticked.map(line => line.version)
  var ticked = first_ticked.map(line => line.version)
  var is_passing = false
  var kind = Kind.business
  var text = ""

  live is_answer_begun = not @text.is_blank() or @kind is not :business
  live chosen = question.lines.filter(line => @ticked.has(line.version))
  live whose_card = if question.is_own_card { "your card" } else { "{question.cardholder}'s card" }

  // Regrouping doesn't change a charge's version, so one that left could otherwise come back
  // ticked.
  task forget_those_that_left {
    restart on question.lines

    listed = Set.of(question.lines.map(line => line.version))
    @noticed.retain(version => listed.has(version))
    @ticked.retain(version => listed.has(version))
  }

  task report_repeatable {
    restart on question.lines, @chosen, @is_answer_begun

    on.repeatable(if @is_answer_begun { [] } else { copy @chosen })
  }

  task follow_repeat {
    restart on times_repeated

    if not @is_answer_begun { start_over() }
  }

  fn set_ticked(version: Version, is_ticked: Bool) {
    @ticked.retain(other => other != version)
    if is_ticked { @ticked.push(version) }
    if not @noticed.has(version) { @noticed.push(version) }
  }

  // What was left out is now the whole question.
  fn start_over() {
    @ticked = copy @noticed
    @is_passing = false
  }

  // An answer that's half written stays, and wasn't meant for the charges that are unticked.
  fn finish_passing() {
    if @is_answer_begun { @is_passing = false } else { start_over() }
  }

  <article class="card stack question" aria-label={question.title} ...>
    <div class="titled">
      <hgroup>
        <h2>{question.title}</h2>
        <p>"{charge_count(question.lines.size)} on {@whose_card}"</p>
      </hgroup>
      <strong class="total">{dollars(question.total)}</strong>
    </div>
    <Remarks question={question}/>
    <ul class="lines">
      for line in question.lines key line.version.id {
        <TickedLine
          line={line}
          is_ticked={@ticked.has(line.version)}
          is_new={not @noticed.has(line.version)}
          on.tick={set_ticked(line.version, value)}
        />
      }
    </ul>
    <AnswerForm
      question={question}
      chosen={@chosen}
      kind={edit @kind}
      text={edit @text}
      on.done={start_over()}
      on.pass={@is_passing = true}
    />
    if @is_passing {
      <PassDialog
        title={question.title}
        lines={@chosen}
        asked_id={question.asked_id}
        on.close={@is_passing = false}
        on.done={finish_passing()}
      />
    }
  </article>
}

view TickedLine(line: Line, is_ticked: Bool, is_new: Bool, on.tick: Bool) {
  <li class.left-out={not is_ticked and not is_new}>
    <label>
      <input
        type="checkbox"
        aria-label="{line.merchant}, {locale.date(line.date)}, {dollars(line.amount)}"
        checked={is_ticked}
        on.change={on.tick(checked)}
      />
      <LineParts date={line.date} merchant={line.merchant} amount={line.amount}>
        if is_new { " " <span class="badge warning">"New or changed"</span> }
      </LineParts>
    </label>
  </li>
}
