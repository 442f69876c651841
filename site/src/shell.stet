// The frame round every screen that needs an account.
import avatar { Avatar }
import icons { Icon }
import router
import widgets/menus
import ../../src/account
import ../../src/answers
import ../../src/questions
import ./layout { Layout }

pub view Shell(children: view()) in Layout {
  live me = await Server.account.me()

  task live { await Server.follow_changes() }

  <div class="shell">
    <header>
      <a class="brand" href="/"><Icon name={icons.receipt_text}/>"A Few Questions"</a>
      if @me.is_bookkeeper { <BookkeeperNav/> }
      <div class="row end">
        <menus.Menu class="ghost" aria-label="Account menu">
          view label() {
            <Avatar name={@me.name}/>
            <span class="wide-only">{@me.name}</span>
          }
          <menus.MenuLink href="/account">"Your account"</menus.MenuLink>
          if @me.is_bookkeeper { <menus.MenuLink href="/people">"People"</menus.MenuLink> }
          <menus.MenuItem on.click={Server.sign_out("/")}>"Sign out"</menus.MenuItem>
        </menus.Menu>
      </div>
    </header>
    children()
  </div>
}

view BookkeeperNav() {
  live to_book = Server.answers.to_book()
  live mine = Server.questions.mine()

  <nav>
    <NavLink page="board"><Icon name={icons.layout_grid}/>"Board"</NavLink>
    <NavLink page="answers" waiting={@to_book?.size else 0}>
      <Icon name={icons.inbox}/>"Answers"
    </NavLink>
    <NavLink page="add"><Icon name={icons.plus}/>"Add"</NavLink>
    <NavLink page="charges"><Icon name={icons.table_2}/>"Charges"</NavLink>
    <NavLink page="merchants"><Icon name={icons.store}/>"Merchants"</NavLink>
    <NavLink page="questions" waiting={@mine?.size else 0}>
      <Icon name={icons.message_circle_question_mark}/>"For me"
    </NavLink>
  </nav>
}

view NavLink(page: Str, waiting: Int = 0, children: view()) {
  live is_current = (router.segments().first() else "") == page

  <a href="/{page}" aria-current={if @is_current { "page" }}>
    children()
    if waiting > 0 { <span class="badge primary count">"{waiting}"</span> }
  </a>
}
