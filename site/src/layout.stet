// What the screens share.
import widgets/dialog
import widgets/toasts
import ./sign_in { SignInAgain }

// Goes around every screen.
pub view Layout(children: view()) {
  <title>"A Few Questions"</title>
  if Server.session_ended { <SignInAgain/> }

  // An invisible screen keeps its typing and its scroll position.
  <div class.signed-out={Server.session_ended}>
    children()
    <dialog.ConfirmDialog/>
    <toasts.ToastList/>
  </div>

  // The last title wins, and the screen's may be private.
  if Server.session_ended { <title>"Sign in again"</title> }
}

// Goes around the short forms that need no account.
pub view Narrow(children: view()) in Layout { <main class="flow narrow">children()</main> }

// An input and its label. If what's typed is refused, Stet puts the reason after the label, inside
// the div.
pub view Field(label: Str, ...input) {<div><label>{label} <input .../></label></div>}

pub view NoteField(label: Str) {
  <div><label>{label} <textarea name="note" rows="2"></textarea></label></div>
}
