// What someone has said lately, so that they can see where it went, and undo a mistake.
import widgets/relative_time { RelativeTime }
import ../../src/answers
import ../../src/shown { Explanation, Line }
import ./figures { charge_count, dollars }
import ./kinds { KindBadge }

// `on.take_back` is given an answer's charges before they're open again.
pub view MyAnswers(explanations: List<Explanation>, on.take_back: List<Line>) {
  if explanations.is_empty() { return }

  <section class="my-answers">
    <h2>"Your latest answers"</h2>
    <ul class="list">
      for explanation in explanations key explanation.answer.id {
        <Row explanation={explanation} on.take_back={on.take_back(explanation.lines)}/>
      }
    </ul>
  </section>
}

view Row(explanation: Explanation, on.take_back) {
  live answer = explanation.answer

  <li tabindex="-1">
    <div>
      <strong>{explanation.title} " " <KindBadge kind={@answer.kind}/></strong>
      if not @answer.text.is_blank() { <p>{@answer.text}</p> }
      <small>
        "{charge_count(explanation.lines.size)} · " <RelativeTime at={@answer.at} is_past={true}/>
      </small>
    </div>
    <span class="amount">{dollars(explanation.total)}</span>
    <span class="outcome">
      if @answer.is_booked {
        <span class="status success">"Booked"</span>
      } else {
        <button
          class="small"
          aria-label="Take back {explanation.title}"
          on.click={
            on.take_back()
            await Server.answers.take_back(@answer.id)
          }
        >
          "Take back"
        </button>
      }
    </span>
  </li>
}
