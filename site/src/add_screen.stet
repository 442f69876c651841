// Where the bookkeeper types in charges, one after another.
import icons { Icon }
import locale
import ../../src/charge { Details }
import ../../src/charges
import ../../src/directory { Name }
import ../../src/ledger
import ./charge_table { LatestCharges }
import ./layout { Field }
import ./paste_dialog { PasteDialog }
import ./person_options { PersonOptions }
import ./shell { Shell }
import ./skipped_lines { Skipped, SkippedLines }

view AddScreen() at "/add" in Shell {
  live latest = await Server.ledger.latest()
  live everyone = await Server.directory.everyone()
  var is_pasting = false
  var skipped: List<Skipped> = []  // by the last paste

  <title>"Add charges"</title>
  <main class="flow">
    <header>
      <hgroup>
        <h1>"Add charges"</h1>
        <p>"Copy each one as the statement has it. They're gathered into questions for you."</p>
      </hgroup>
      <button on.click={@is_pasting = true}>
        <Icon name={icons.clipboard_paste}/>"Paste several"
      </button>
    </header>
    if @is_pasting {
      <PasteDialog everyone={@everyone} on.paste={@skipped = value} on.close={@is_pasting = false}/>
    }
    <SkippedLines lines={@skipped} on.dismiss={@skipped = []}/>
    <NewChargeForm everyone={@everyone}/>
    <h2>"Last added"</h2>
    <LatestCharges entries={@latest}/>
  </main>
}

// A statement runs through one card by date, so those two fields keep what was last saved.
view NewChargeForm(everyone: List<Name>) {
  var cardholder_id = ""
  var date = locale.local_date(Clock.now())

  fn add(details: Details) {
    _ = await Server.charges.add(details)
    (@cardholder_id, @date) = (details.cardholder_id, details.date)
  }

  <form
    class="card entry"
    key={1}
    on.submit={
      // allow(unchecked-edit): This adds a charge, and replaces nothing.
      await add(form)
      form.reset()
      Window.focus("date")
    }
  >
    <div>
      <label>
        "Cardholder"
        <select name="cardholder_id" value={@cardholder_id} required>
          <PersonOptions people={everyone}/>
        </select>
      </label>
    </div>
    <Field label="Date" id="date" name="date" type="date" value={@date} required/>
    <Field label="Merchant" name="merchant" autocomplete="off" required/>
    <Field label="Amount" name="amount" inputmode="decimal" autocomplete="off" required/>
    <button class="primary">"Add"</button>
  </form>
}
