// One question, as the person who is asked sees it.
import locale
import ../../src/shown { Question }
import ./figures { charge_count, dollars }

pub view QuestionCard(question: Question, ...article) {
  live card = if question.is_own_card { "your card" } else { "{question.cardholder}'s card" }

  <article class="card stack question" ...>
    <header class="titled">
      <hgroup>
        <h2>{question.title}</h2>
        <p>"{charge_count(question.lines.size)} on {@card}"</p>
      </hgroup>
      <strong class="total">{dollars(question.total)}</strong>
    </header>
    <ul class="lines">
      for line in question.lines {
        <li>
          <span class="day">{locale.date(line.date)}</span>
          <span class="merchant">{line.merchant}</span>
          <span class="amount">{dollars(line.amount)}</span>
        </li>
      }
    </ul>
  </article>
}
