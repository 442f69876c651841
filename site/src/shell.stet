// The frame round every screen that needs an account.
import avatar { Avatar }
import icons { Icon }
import widgets/menus
import ../../src/account
import ./layout { Layout }

pub view Shell(children: view()) in Layout {
  live me = await Server.account.me()

  task live { await Server.follow_changes() }

  <div class="shell">
    <header>
      <a class="brand" href="/"><Icon name={icons.receipt_text}/>"A Few Questions"</a>
      <div class="row end">
        <menus.Menu class="ghost" aria-label="Account menu">
          view label() {
            <Avatar name={@me.name}/>
            <span class="wide-only">{@me.name}</span>
          }
          <menus.MenuLink href="/account">"Your account"</menus.MenuLink>
          if @me.is_bookkeeper { <menus.MenuLink href="/people">"People"</menus.MenuLink> }
          <menus.MenuItem on.click={Server.sign_out("/")}>"Sign out"</menus.MenuItem>
        </menus.Menu>
      </div>
    </header>
    children()
  </div>
}
