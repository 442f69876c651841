// What was said about some charges before, and then taken back or sent back.
import widgets/relative_time { RelativeTime }
import ../../src/earlier { Earlier }
import ./kinds

pub view EarlierAnswers(answers: List<Earlier>) {
  if answers.is_empty() { return }

  <ol class="remarks earlier" aria-label="Earlier answers">
    for answer in answers {
      <li>
        <p>
          <span>"{answer.writer} said {kinds.in_sentence(answer.kind)}"</span>
          <RelativeTime at={answer.at} is_past={true}/>
        </p>
        if not answer.text.is_blank() { <q>{answer.text}</q> }
        <small class="muted">
          if answer.sent_back_by is some(name) { "Sent back by {name}" } else { "Taken back" }
        </small>
      </li>
    }
  </ol>
}
