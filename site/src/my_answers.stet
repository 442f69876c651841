// What someone has said lately, so that they can see where it went, and undo a mistake.
import widgets/relative_time { RelativeTime }
import ../../src/answers
import ../../src/shown { Explanation }
import ./figures { charge_count, dollars }
import ./kinds { KindBadge }

pub view MyAnswers(explanations: List<Explanation>) {
  if explanations.is_empty() { return }

  <section class="my-answers">
    <h2>"Your latest answers"</h2>
    <ul class="list">
      for explanation in explanations key explanation.answer.id { <Row explanation={explanation}/> }
    </ul>
  </section>
}

view Row(explanation: Explanation) {
  live answer = explanation.answer

  <li tabindex="-1">
    <div>
      <strong>{explanation.title} " " <KindBadge kind={@answer.kind}/></strong>
      if not @answer.text.is_blank() { <p>{@answer.text}</p> }
      <small>
        "{charge_count(explanation.lines.size)} · " <RelativeTime at={@answer.at} is_past={true}/>
      </small>
    </div>
    <span class="amount">{dollars(explanation.total)}</span>
    <span class="outcome">
      if @answer.is_booked {
        <span class="status success">"Booked"</span>
      } else {
        <button
          class="small"
          aria-label="Take back {explanation.title}"
          on.click={await Server.answers.take_back(@answer.id)}
        >
          "Take back"
        </button>
      }
    </span>
  </li>
}
