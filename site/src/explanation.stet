// An answer, with the charges that it covers.
import widgets/relative_time { RelativeTime }
import ../../src/earlier { Earlier }
import ../../src/shown { Explanation }
import ./earlier_answers { EarlierAnswers }
import ./figures { charge_count, dollars }
import ./kinds { KindBadge }
import ./lines { Lines }

// `children` are its buttons.
pub view ExplanationPanel(explanation: Explanation, earlier: List<Earlier>, children: view()) {
  live answer = explanation.answer

  <article class="card stack explanation" aria-label={explanation.title} tabindex="-1">
    <div class="titled">
      <hgroup>
        <h2>{explanation.title} " " <KindBadge kind={@answer.kind}/></h2>
        <p>"{explanation.writer} answered " <RelativeTime at={@answer.at} is_past={true}/></p>
      </hgroup>
      <strong class="total">{dollars(explanation.total)}</strong>
    </div>
    if not @answer.text.is_blank() { <blockquote>{@answer.text}</blockquote> }
    <EarlierAnswers answers={earlier} charge_count={explanation.lines.size}/>
    <Lines lines={explanation.lines}/>
    <div class="row">
      <small class="muted">
        "{charge_count(explanation.lines.size)} on {explanation.cardholder}'s card"
      </small>
      <div class="row end">children()</div>
    </div>
  </article>
}
