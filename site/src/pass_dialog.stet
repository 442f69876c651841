// Asks who should get some charges next.
import widgets/dialog
import widgets/toasts
import ../../src/answer { Words }
import ../../src/directory
import ../../src/questions
import ../../src/shown { Line }
import ./figures { charge_count, dollars }

// `asked_id` is whoever has them now.
pub view PassDialog(title: Str, lines: List<Line>, asked_id: Str, on.close, on.done) {
  live everyone = Server.directory.everyone()
  live others = (@everyone else []).filter(person => person.id != asked_id and not person.has_left)

  fn has_passed(person_id: Text) -> Bool { lines.any(line => line.passed_by.has(person_id)) }

  fn pass_on(to_id: Text, note: Words) {
    name = @others.first_where(person => person.id == to_id)?.name else "them"
    message = "{charge_count(lines.size)} passed to {name}."
    await Server.questions.pass_on(lines.map(line => line.version), to_id, note)
    toasts.show(message, kind: :success)
    await on.done()
  }

  <dialog.Dialog aria-label="Pass on" on.close={on.close()}>
    <form on.submit={await pass_on(form)}>
      <hgroup>
        <h2>"Who would know about {title}?"</h2>
        <p>"{charge_count(lines.size)}, {dollars(lines.sum(line => line.amount))}"</p>
      </hgroup>
      <div>
        <label>
          "Pass to"
          <select name="to_id" required>
            <option value="">"Choose someone"</option>
            for person in @others {
              <option value={person.id} disabled={has_passed(person.id)}>
                if has_passed(person.id) {
                  "{person.name} (already passed it on)"
                } else {
                  {person.name}
                }
              </option>
            }
          </select>
        </label>
        <small class="muted">"A charge never goes back to someone who has passed it on."</small>
      </div>
      <div>
        <label>"A note for them (optional)" <textarea name="note" rows="2"></textarea></label>
      </div>
      <footer>
        <button class="primary">"Pass on"</button>
        <button type="button" on.click={on.close()}>"Cancel"</button>
      </footer>
    </form>
  </dialog.Dialog>
}
