// The frame round every screen that needs an account.
import avatar { Avatar }
import icons { Icon }
import router
import widgets/menus
import ../../src/account
import ./layout { Layout }

pub view Shell(children: view()) in Layout {
  live me = await Server.account.me()

  task live { await Server.follow_changes() }

  <div class="shell">
    <header>
      <a class="brand" href="/"><Icon name={icons.receipt_text}/>"A Few Questions"</a>
      if @me.is_bookkeeper {
        <nav>
          <NavLink href="/answers" page="answers"><Icon name={icons.inbox}/>"Answers"</NavLink>
          <NavLink href="/add" page="add"><Icon name={icons.plus}/>"Add charges"</NavLink>
          <NavLink href="/" page="">
            <Icon name={icons.message_circle_question_mark}/>"Mine"
          </NavLink>
        </nav>
      }
      <div class="row end">
        <menus.Menu class="ghost" aria-label="Account menu">
          view label() {
            <Avatar name={@me.name}/>
            <span class="wide-only">{@me.name}</span>
          }
          <menus.MenuLink href="/account">"Your account"</menus.MenuLink>
          if @me.is_bookkeeper { <menus.MenuLink href="/people">"People"</menus.MenuLink> }
          <menus.MenuItem on.click={Server.sign_out("/")}>"Sign out"</menus.MenuItem>
        </menus.Menu>
      </div>
    </header>
    children()
  </div>
}

// `page` is the first segment of the link's path.
view NavLink(page: Str, children: view(), ...a) {
  live is_current = (router.segments().first() else "") == page

  <a aria-current={if @is_current { "page" }} ...>
    children()
  </a>
}
