// One question, as the person who is asked sees it.
import locale
import ../../src/answer { Kind }
import ../../src/charge { Version }
import ../../src/shown { Line, Question }
import ./answer_form { AnswerForm }
import ./figures { charge_count, dollars }
import ./lines { LineParts }
import ./pass_dialog { PassDialog }
import ./remarks { Remarks }
import ./ticks { PanelTicks, Tick }

// Whenever what the panel shows has changed, `on.show` is told whether its answer is begun.
pub view QuestionPanel(
  question: Question,
  ticks: PanelTicks,
  is_passing: Bool,
  on.show: Bool,
  on.tick: (Version, Bool),
  on.explained,
  on.passing: Bool,
  on.passed,
  ...article,
) {
  var kind = Kind.business
  var text = ""

  live is_answer_begun = not @text.is_blank() or @kind is not :business
  live chosen = question.lines.filter(line => ticks.of(line) is :ticked)
  live whose_card = if question.is_own_card { "your card" } else { "{question.cardholder}'s card" }

  task report_shown {
    restart on question.lines, ticks, @is_answer_begun

    on.show(@is_answer_begun)
  }

  <article class="card stack question" aria-label={question.title} ...>
    <div class="titled">
      <hgroup>
        <h2>{question.title}</h2>
        <p>"{charge_count(question.lines.size)} on {@whose_card}"</p>
      </hgroup>
      <strong class="total">{dollars(question.total)}</strong>
    </div>
    <Remarks question={question}/>
    <ul class="lines">
      for line in question.lines key line.version.id {
        <TickedLine line={line} tick={ticks.of(line)} on.tick={on.tick((line.version, value))}/>
      }
    </ul>
    <AnswerForm
      question={question}
      chosen={@chosen}
      kind={edit @kind}
      text={edit @text}
      on.done={on.explained()}
      on.pass={on.passing(true)}
    />
    if is_passing {
      <PassDialog
        title={question.title}
        lines={@chosen}
        asked_id={question.asked_id}
        on.close={on.passing(false)}
        on.done={on.passed()}
      />
    }
  </article>
}

view TickedLine(line: Line, tick: Tick, on.tick: Bool) {
  <li class.left-out={tick is :unticked}>
    <label>
      <input
        type="checkbox"
        aria-label="{line.merchant}, {locale.date(line.date)}, {dollars(line.amount)}"
        checked={tick is :ticked}
        on.change={on.tick(checked)}
      />
      <LineParts date={line.date} merchant={line.merchant} amount={line.amount}>
        if tick is :marked { " " <span class="badge warning">"New or changed"</span> }
      </LineParts>
    </label>
  </li>
}
