// Where the bookkeeper names, changes or removes a merchant, after seeing what that would do.
import calls
import editing { Draft }
import widgets/dialog
import ../../src/merchants { Listed, Naming }
import ./layout { Field }
import ./merchant_preview { MerchantPreview }

// A `title` starts out as both the name and the beginning. It may have to be shortened for a name.
pub view NamingDialog(title: Str = "", on.close) {
  var draft = Draft<Naming>.blank().preset((edit new) => {
    editing.enter(edit new.name, title)
    editing.enter(edit new.beginnings, title)
  })

  <dialog.AlertDialog class="naming" aria-label="Name a merchant" on.close={on.close()}>
    <form
      edits={edit @draft}
      key={1}
      on.submit={
        _ = await Server.merchants.add(form)
        await on.close()
      }
    >
      <h2>"Name a merchant"</h2>
      <NamingFields id={none} draft={edit @draft} on.cancel={on.close()}/>
    </form>
  </dialog.AlertDialog>
}

pub view ChangeDialog(listed: Listed, on.close) {
  var draft = Draft.of(listed.naming)

  <dialog.AlertDialog class="naming" aria-label="Change a merchant" on.close={on.close()}>
    <form
      edits={edit @draft}
      key={listed.id}
      on.submit={
        await Server.merchants.change(listed.id, form)
        await on.close()
      }
    >
      <h2>"Change a merchant"</h2>
      <NamingFields id={listed.id} draft={edit @draft} on.cancel={on.close()}/>
    </form>
  </dialog.AlertDialog>
}

view NamingFields(id: Text?, edit draft: Draft<Naming>, on.cancel) {
  live preview = Server.merchants.preview(id, @draft.beginnings.text())
  live latest = calls.keep_previous(@preview)

  <Field label="Name" value={edit @draft.name} autocomplete="off" required/>
  <div>
    <label>
      "Its texts begin with (one on each line)"
      <textarea rows="3" value={edit @draft.beginnings} required></textarea>
    </label>
  </div>
  if @draft.beginnings.text().is_blank() {
    <small class="muted">"Only letters count, so “AMZN” catches “AMZN Mktp US*2K4AB12C3”."</small>
  } else {
    <MerchantPreview preview={@latest.value} failure={@preview.failure}/>
  }
  <footer>
    <button type="button" on.click={on.cancel()}>"Cancel"</button>
    <button class="primary" disabled={@preview is none}>"Save"</button>
  </footer>
}

pub view RemovalDialog(listed: Listed, on.close) {
  live decision = calls.deciding_on(listed)
  live preview = Server.merchants.preview_removal(listed.id)

  <dialog.Dialog class="naming" aria-label="Remove a merchant" on.close={on.close()}>
    <form
      on.submit={
        await Server.merchants.remove(@decision.seen)
        await on.close()
      }
    >
      <hgroup>
        <h2>"Remove {listed.naming.name}?"</h2>
        <p>"Its texts begin with {listed.naming.beginnings.lines().join(" · ")}"</p>
      </hgroup>
      <MerchantPreview preview={@preview} failure={@preview.failure}/>
      <footer>
        <button type="button" on.click={on.close()}>"Cancel"</button>
        <button class="danger" disabled={@preview is none}>"Remove"</button>
      </footer>
    </form>
  </dialog.Dialog>
}
