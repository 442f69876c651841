// Asks who should get some charges next.
import widgets/dialog
import widgets/toasts
import ../../src/answer { Words }
import ../../src/questions
import ../../src/shown { Line }
import ./figures { charge_count, dollars }
import ./layout { NoteField }
import ./receiver_field { ReceiverField }

// `asked_id` is whoever has them now.
pub view PassDialog(title: Str, lines: List<Line>, asked_id: Str, on.close, on.done) {
  fn pass_on(to_id: Text, note: Words) {
    count = charge_count(lines.size)
    name = await Server.questions.pass_on(lines.map(line => line.version), to_id, note)
    toasts.show("{count} passed to {name}.", kind: :success)
    await on.done()
  }

  <dialog.Dialog aria-label="Pass on" on.close={on.close()}>
    // allow(unchecked-edit): The server checks that each charge is the version that was shown.
    <form on.submit={await pass_on(form)}>
      <hgroup>
        <h2>"Who would know about {title}?"</h2>
        <p>"{charge_count(lines.size)}, {dollars(lines.sum(line => line.amount))}"</p>
      </hgroup>
      <ReceiverField label="Pass to" lines={lines} except_id={asked_id}/>
      <NoteField label="A note for them (optional)"/>
      <small class="muted">"A charge never goes back to someone who has passed it on."</small>
      <footer>
        <button type="button" on.click={on.close()}>"Cancel"</button>
        <button class="primary">"Pass on"</button>
      </footer>
    </form>
  </dialog.Dialog>
}
