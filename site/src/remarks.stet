// How a question came to be where it is.
import widgets/relative_time { RelativeTime }
import ../../src/shown { Question }

pub view Remarks(question: Question) {
  if question.remarks.is_empty() { return }

  <ul class="remarks">
    for i, remark in question.remarks key i {
      some_of = remark.charge_count < question.lines.size
      what = if some_of { "{remark.charge_count} of these" } else { "this" }

      <li>
        <p>
          <span>
            match remark.reason {
              :passed => "{remark.author} passed {what} on"
              :moved => "{remark.author} moved {what}"
              :asked_again(_) => "{remark.author} asked again about {what}"
            }
          </span>
          <RelativeTime at={remark.at} is_past={true}/>
        </p>
        if not remark.text.is_blank() { <q>{remark.text}</q> }
        if remark.reason is :asked_again(earlier) and not earlier.is_blank() {
          <small class="muted">"The answer was " <q>{earlier}</q></small>
        }
      </li>
    }
  </ul>
}
