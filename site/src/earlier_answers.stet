// What was said about some charges before, and then taken back or sent back.
import widgets/relative_time { RelativeTime }
import ../../src/earlier { Earlier }
import ./kinds

// `charge_count` is how many charges these are shown beside.
pub view EarlierAnswers(answers: List<Earlier>, charge_count: Int = 1) {
  if answers.is_empty() { return }

  <ol class="remarks earlier" aria-label="Earlier answers">
    for answer in answers {
      <li>
        <p>
          <span>
            "{answer.writer} said {kinds.in_sentence(answer.kind)}"
            if answer.charge_count < charge_count {
              " about {answer.charge_count} of the {charge_count} charges"
            }
          </span>
          <RelativeTime at={answer.at} is_past={true}/>
        </p>
        if not answer.text.is_blank() { <q>{answer.text}</q> }
        <small class="muted">
          "Earlier answer, "
          if answer.sent_back_by is some(name) { "sent back by {name}" } else { "taken back" }
        </small>
      </li>
    }
  </ol>
}
