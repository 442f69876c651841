// One person's questions, as the bookkeeper sees them.
import avatar { Avatar }
import icons { Icon }
import widgets/relative_time { RelativeTime }
import ../../src/board { Desk }
import ../../src/reminders
import ../../src/shown { Line, Question }
import ./figures { charge_count, dollars, question_count }
import ./lines { Lines }
import ./pass_dialog { PassDialog }
import ./remarks { Remarks }

// `on.name` is given the title of a question whose merchant is to be named.
pub view DeskPanel(desk: Desk, on.name: Text) {
  <article class="card stack desk" aria-label={desk.name} tabindex="-1">
    <div class="titled">
      <Avatar name={desk.name}/>
      <hgroup>
        <h2>{desk.name}</h2>
        <p>{question_count(desk.questions.size)}</p>
      </hgroup>
      <strong class="total">{dollars(desk.total)}</strong>
    </div>
    if desk.has_left {
      <p class="alert warning">"{desk.name} has left, so these need to go to someone else."</p>
    }
    <div>
      for question in desk.questions row_height 60 {
        <QuestionRow question={question} on.name={on.name(question.title)}/>
      }
    </div>
    if not desk.has_left { <Reminding desk={desk}/> }
  </article>
}

view Reminding(desk: Desk) {
  <div class="row">
    <button class="small" on.click={await Server.reminders.send(desk.id)}>
      <Icon name={icons.mail}/>
      "Remind {desk.name}"
    </button>
    if desk.reminded_at is some(at) {
      <small class="muted">"Reminded " <RelativeTime at={at} is_past={true}/></small>
    }
  </div>
}

view QuestionRow(question: Question, on.name) {
  // These are the charges that were showing when the button was pressed.
  var moving: List<Line>? = none

  <details>
    <summary>
      <span class="merchant">
        <span>{question.title}</span>
        <small class="muted">
          {charge_count(question.lines.size)}
          if not question.is_own_card { " on {question.cardholder}'s card" }
        </small>
      </span>
      <span class="amount">{dollars(question.total)}</span>
    </summary>
    <div class="stack">
      <Remarks question={question}/>
      <Lines lines={question.lines}/>
      <div class="row">
        if not question.is_named {
          <button
            class="small"
            aria-label="Name the merchant of {question.title}"
            on.click={on.name()}
          >
            "Name the merchant"
          </button>
        }
        <button
          class="small end"
          aria-label="Ask someone else about {question.title}"
          on.click={@moving = question.lines}
        >
          "Ask someone else"
        </button>
      </div>
    </div>
  </details>
  if @moving is some(lines) {
    <PassDialog
      title={question.title}
      lines={lines}
      asked_id={question.asked_id}
      on.close={@moving = none}
      on.done={@moving = none}
    />
  }
}
