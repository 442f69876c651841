// Adds many charges from one card at once, after showing how each was read.
import storage
import widgets/dialog
import widgets/toasts
import ../../src/charge { Details }
import ../../src/charges
import ../../src/directory { Name }
import ./figures { charge_count, dollars }
import ./lines { LineParts }
import ./person_options { PersonOptions }
import ./skipped_lines { Skipped }
import ./statement { DateOrder, Statement }

const example = "2027-02-03, UBER *TRIP 8841, 24.60"

// `on.paste` is given the rows that were skipped.
pub view PasteDialog(everyone: List<Name>, on.paste: List<Skipped>, on.close) {
  live remembered = storage.slot<DateOrder?>("date_order", none, area: :device)
  var text = ""

  // This is a copy, so that another tab can't change how these lines are read.
  var order = @remembered.value

  live pasted = statement.read(@text, @order)
  live rows = @pasted.rows

  fn add(cardholder_id: Text, skips_known: Bool) {
    sent = copy @rows  // The text may be edited before the reply comes.
    all = sent.map(row => Details {
      date: row.date,
      merchant: row.merchant,
      amount: row.amount,
      cardholder_id,
    })

    outcomes = await Server.charges.add_many(all, skips_known)
    var skipped = List<Skipped>()
    for i, row in sent {
      if outcomes[i].is_skipped {
        skipped.push(Skipped { row, is_corrected: outcomes[i].is_corrected })
      }
    }

    already_here = if skipped.is_empty() { "" } else { ", and {skipped.size} already here" }
    toasts.show("{charge_count(sent.size - skipped.size)} added{already_here}.", kind: :success)
    await on.paste(skipped)
    await on.close()
  }

  <dialog.AlertDialog class="paste" aria-label="Paste charges" on.close={on.close()}>
    // allow(unchecked-edit): This adds charges, and replaces nothing.
    <form on.submit={await add(form)}>
      <h2>"Paste from a statement"</h2>
      <div>
        <label>
          "Whose card"
          <select name="cardholder_id" required><PersonOptions people={everyone}/></select>
        </label>
      </div>
      <label>
        "A date, a merchant and an amount on each line"
        <textarea rows="4" wrap="off" placeholder={example} value={edit @text}></textarea>
      </label>
      if @pasted.needs_order {
        <OrderField order={edit @order} on.choose={@remembered.set(@order)}/>
      }
      if not @pasted.needs_order or @order is not none { <Preview pasted={@pasted}/> }
      <label>
        <input type="checkbox" name="skips_known" checked/> "Skip charges that are already here"
      </label>
      <footer>
        <button type="button" on.click={on.close()}>"Cancel"</button>
        <button class="primary" disabled={@rows.is_empty() or not @pasted.problems.is_empty()}>
          "Add {charge_count(@rows.size)} · {dollars(@rows.sum(row => row.amount))}"
        </button>
      </footer>
    </form>
  </dialog.AlertDialog>
}

view OrderField(edit order: DateOrder?, on.choose) {
  <div>
    <label>
      "Order of dates"
      <select value={edit @order} on.change={on.choose()}>
        <option value="" disabled>"Choose how this statement writes them"</option>
        for option in DateOrder.all key option {
          <option value={option.name}>{option.label}</option>
        }
      </select>
    </label>
  </div>
}

view Preview(pasted: Statement) {
  if not pasted.problems.is_empty() {
    <div class="alert danger preview" role="status">
      <ul>
        for problem in pasted.problems key problem.line {
          <li>"Line {problem.line}: {problem.message}"</li>
        }
      </ul>
    </div>
  } else if not pasted.rows.is_empty() {
    <ul class="lines preview">
      for row in pasted.rows key row.line {
        <li><div><LineParts date={row.date} merchant={row.merchant} amount={row.amount}/></div></li>
      }
    </ul>
  }
}
