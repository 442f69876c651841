// An answer, with the charges that it covers.
import locale
import widgets/relative_time { RelativeTime }
import ../../src/shown { Explanation, Line }
import ./figures { charge_count, dollars }
import ./kinds { KindBadge }

// `children` are its buttons.
pub view ExplanationCard(explanation: Explanation, children: view()) {
  live answer = explanation.answer

  <article class="card stack explanation" aria-label={explanation.title} tabindex="-1">
    <div class="titled">
      <hgroup>
        <h2>{explanation.title} " " <KindBadge kind={@answer.kind}/></h2>
        <p>"{explanation.writer} answered " <RelativeTime at={@answer.at} is_past={true}/></p>
      </hgroup>
      <strong class="total">{dollars(explanation.total)}</strong>
    </div>
    if not @answer.text.is_blank() { <blockquote>{@answer.text}</blockquote> }
    <Lines lines={explanation.lines}/>
    <div class="row">
      <small class="muted">
        "{charge_count(explanation.lines.size)} on {explanation.cardholder}'s card"
      </small>
      <div class="row end">children()</div>
    </div>
  </article>
}

pub view Lines(lines: List<Line>) {
  <ul class="lines">
    for line in lines key line.version.id {
      <li>
        <div>
          <span class="day">{locale.date(line.date)}</span>
          <span class="merchant">{line.merchant}</span>
          <span class="amount">{dollars(line.amount)}</span>
        </div>
      </li>
    }
  </ul>
}
