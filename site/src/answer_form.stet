// Where someone says what the ticked charges were.
import widgets/toasts
import ../../src/answer { Kind, Words }
import ../../src/questions
import ../../src/shown { Line, Question }
import ./figures { charge_count, dollars }
import ./kinds

pub view AnswerForm(
  question: Question,
  chosen: List<Line>,
  edit kind: Kind,
  edit text: Text,
  on.done,
  on.pass,
) {
  // After a reload, words are quoted in a notice and never put back, since the ticks have started
  // over. Stet does that because focusing on a question changes a var around this form (stet doc
  // WEB.typing). This key is a second guard, which keeps words from coming back over other charges.
  var first_shown =
    question.lines.map(line => "{line.version.id}.{line.version.revision}").join(" ")

  live left_out = question.lines.size - chosen.size

  fn explain(words: Words) {
    count = chosen.size
    _ = await Server.questions.explain(chosen.map(line => line.version), @kind, words)
    toasts.show("Thanks! That's {charge_count(count)} explained.", kind: :success)
  }

  <form
    key={@first_shown}
    on.submit={
      await explain(form)
      (@kind, @text) = (:business, "")
      on.done()
    }
  >
    <div class="segmented" role="group" aria-label="Kind of charge">
      for option in Kind.all key option {
        <button type="button" aria-pressed={@kind == option} on.click={@kind = option}>
          {kinds.choice(option)}
        </button>
      }
    </div>
    <label>
      {kinds.prompt(@kind)}
      <textarea name="words" rows="2" value={edit @text}></textarea>
    </label>
    if question.last_answer is some(earlier) and @kind is :business and @text.is_empty() {
      <button type="button" class="link suggestion" on.click={@text = earlier}>
        "Same as last time: " <q>{earlier}</q>
      </button>
    }
    <footer>
      <button class="primary" disabled={chosen.is_empty()}>
        if chosen.is_empty() {
          "Tick a charge to explain"
        } else {
          "Explain {charge_count(chosen.size)} · {dollars(chosen.sum(line => line.amount))}"
        }
      </button>
      <button type="button" disabled={chosen.is_empty()} on.click={on.pass()}>
        "Pass to someone else"
      </button>
      if @left_out > 0 {
        <small class="muted">"{@left_out} left out will stay open"</small>
      }
    </footer>
  </form>
}
