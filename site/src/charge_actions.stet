// What the bookkeeper can do to one open charge.
import editing { Draft }
import icons { Icon }
import locale
import widgets/dialog
import widgets/menus
import ../../src/charges
import ../../src/directory
import ../../src/ledger { Entry }
import ./figures { dollars }
import ./layout { Field }
import ./person_options { PersonOptions }

pub view ChargeActions(entry: Entry) {
  var is_correcting = false

  live details = entry.details
  live name = "{@details.merchant}, {locale.date(@details.date)}, {dollars(@details.amount)}"

  fn delete() {
    shown = copy entry.version  // The row may change while the question is on the screen.
    detail = "{@name}. Nobody will be asked about it any more."
    if await dialog.confirm(
      "Delete this charge?",
      detail: detail,
      accept: "Delete",
      is_destructive: true,
    ) {
      await Server.charges.delete(shown)
    }
  }

  if entry.status is :open {
    <menus.Menu class="ghost icon small" aria-label="Change {@name}">
      view label() { <Icon name={icons.ellipsis}/> }
      <menus.MenuItem on.click={@is_correcting = true}>"Correct…"</menus.MenuItem>
      <menus.MenuItem on.click={await delete()}>"Delete…"</menus.MenuItem>
    </menus.Menu>
  }
  if @is_correcting {
    <Correction entry={entry} on.close={@is_correcting = false}/>
  }
}

view Correction(entry: Entry, on.close) {
  live everyone = Server.directory.everyone()
  var draft = Draft.of(entry.details)

  <dialog.Dialog aria-label="Correct a charge" on.close={on.close()}>
    <form
      edits={edit @draft}
      key={entry.version.id}
      on.submit={
        await Server.charges.correct(entry.version.id, form)
        await on.close()
      }
    >
      <h2>"Correct a charge"</h2>
      <Field label="Merchant" value={edit @draft.merchant} required/>
      <Field label="Date" type="date" value={edit @draft.date} required/>
      <Field label="Amount" inputmode="decimal" value={edit @draft.amount} required/>
      if @everyone is some(everyone) {
        <div>
          <label>
            "Cardholder"
            <select value={edit @draft.cardholder_id} required>
              <PersonOptions people={everyone}/>
            </select>
          </label>
        </div>
      }
      <footer>
        <button type="button" on.click={on.close()}>"Cancel"</button>
        <button class="primary">"Save"</button>
      </footer>
    </form>
  </dialog.Dialog>
}
