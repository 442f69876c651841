// What the bookkeeper can do to one charge.
import editing { Draft }
import icons { Icon }
import locale
import widgets/dialog
import widgets/menus
import ../../src/answers
import ../../src/charge { Details }
import ../../src/charges
import ../../src/directory
import ../../src/ledger { Entry }
import ../../src/shown { Line }
import ./figures { dollars }
import ./layout { Field }
import ./pass_dialog { PassDialog }
import ./person_options { PersonOptions }

pub view ChargeActions(entry: Entry) {
  var is_correcting = false
  var moving: Entry? = none  // This is the row as it was when they chose to move it.

  live details = entry.details
  live name = "{@details.merchant}, {locale.date(@details.date)}, {dollars(@details.amount)}"

  fn delete() {
    shown = copy entry.version  // The row may change while the question is on the screen.
    detail = "{@name}. Nobody will be asked about it any more."
    if await dialog.confirm(
      "Delete this charge?",
      detail: detail,
      accept: "Delete",
      is_destructive: true,
    ) {
      await Server.charges.delete(shown)
    }
  }

  if entry.status is not :explained {
    <menus.Menu class="ghost icon small" aria-label="Change {@name}">
      view label() {
        <Icon name={icons.ellipsis}/>
      }
      if entry.answer_id is some(answer_id) {
        <menus.MenuItem on.click={await Server.answers.set_booked(answer_id, false)}>
          "Mark its answer as not booked"
        </menus.MenuItem>
      } else {
        <menus.MenuItem on.click={@is_correcting = true}>"Correct…"</menus.MenuItem>
        <menus.MenuItem on.click={@moving = entry}>"Ask someone else…"</menus.MenuItem>
        <menus.MenuItem on.click={await delete()}>"Delete…"</menus.MenuItem>
      }
    </menus.Menu>
  }
  if @is_correcting {
    <Correction entry={entry} on.close={@is_correcting = false}/>
  }
  if @moving is some(shown) {
    <PassDialog
      title={@details.merchant}
      lines={[as_line(shown)]}
      asked_id={shown.asked_id}
      on.close={@moving = none}
      on.done={@moving = none}
    />
  }
}

fn as_line(entry: Entry) -> Line {
  Details { date, merchant, amount, .. } = entry.details
  Line { version: entry.version, date, merchant, amount, passed_by: entry.passed_by }
}

view Correction(entry: Entry, on.close) {
  live everyone = Server.directory.everyone()
  var draft = Draft.of(entry.details)

  <dialog.Dialog aria-label="Correct a charge" on.close={on.close()}>
    <form
      edits={edit @draft}
      key={entry.version.id}
      on.submit={
        await Server.charges.correct(entry.version.id, form)
        await on.close()
      }
    >
      <h2>"Correct a charge"</h2>
      <Field label="Merchant" value={edit @draft.merchant} required/>
      <Field label="Date" type="date" value={edit @draft.date} required/>
      <Field label="Amount" inputmode="decimal" value={edit @draft.amount} required/>
      if @everyone is some(everyone) {
        <div>
          <label>
            "Cardholder"
            <select value={edit @draft.cardholder_id} required>
              <PersonOptions people={everyone}/>
            </select>
          </label>
        </div>
      }
      <footer>
        <button type="button" on.click={on.close()}>"Cancel"</button>
        <button class="primary">"Save"</button>
      </footer>
    </form>
  </dialog.Dialog>
}
