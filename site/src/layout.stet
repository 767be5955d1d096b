// What the screens share.
import avatar { Avatar }
import icons { Icon }
import router
import widgets/dialog
import widgets/menus
import widgets/toasts
import widgets/tooltips
import ../../src/account
import ../../src/inbox
import ./sign_in { SignInAgain }

// Goes around every screen.
pub view Layout(children: view()) {
  <title>"Enough Cover"</title>
  if Server.session_ended { <SignInAgain/> }

  // An invisible screen keeps its typing and its scroll position.
  <div class.signed-out={Server.session_ended}>children()</div>
  <dialog.ConfirmDialog/>
  <toasts.ToastList/>
  <tooltips.Tooltips/>

  // The last title wins, and the screen's may be private.
  if Server.session_ended { <title>"Sign in again"</title> }
}

// Goes around the screens that a visitor can open.
pub view Lobby(children: view()) in Layout { <main class="flow narrow lobby">children()</main> }

// Goes around the screens that need an account.
pub view Shell(children: view()) in Layout {
  live me = await Server.account.me()

  task live { await Server.follow_changes() }

  <div class="shell">
    <header>
      <a class="brand" href="/"><Icon name={icons.umbrella}/>"Enough Cover"</a>
      <nav>
        <a href="/" aria-current={current("")}><Icon name={icons.sun}/>"My leave"</a>
        <a href="/calendar" aria-current={current("calendar")}>
          <Icon name={icons.calendar_days}/>"Who's away"
        </a>
        if @me.is_manager { <ManagerLinks/> }
      </nav>
      <AccountMenu name={@me.name}/>
    </header>
    <main class="flow">children()</main>
  </div>
}

view ManagerLinks() {
  live waiting = Server.inbox.count()

  <a href="/requests" aria-current={current("requests")}>
    <Icon name={icons.inbox}/>
    "Requests"
    if @waiting is some(count) and count > 0 { <span class="badge warning">"{count}"</span> }
  </a>
  <a href="/teams" aria-current={current("teams")}><Icon name={icons.shield_check}/>"Teams"</a>
  <a href="/people" aria-current={current("people")}><Icon name={icons.users}/>"People"</a>
  <a href="/closures" aria-current={current("closures")}>
    <Icon name={icons.calendar_off}/>"Closures"
  </a>
}

fn current(section: Str) -> Literal? {
  if (router.segments().first() else "") == section { "page" } else { none }
}

view AccountMenu(name: Str) {
  <div class="row">
    <menus.Menu class="ghost" aria-label="Account">
      view label() {
        <Avatar name={name}/>
        <span class="own-name">{name}</span>
      }
      <menus.MenuLink href="/account">"Settings"</menus.MenuLink>
      <menus.MenuItem on.click={Server.sign_out("/")}>"Sign out"</menus.MenuItem>
    </menus.Menu>
  </div>
}

// An input and its label. If what's typed is refused, Stet puts the reason after the label, inside
// the div.
pub view Field(label: Str, ...input) {<div><label>{label} <input .../></label></div>}

// The buttons at the end of a form that's in a dialog.
pub view DialogButtons(accept: Str, on.close) {
  <footer>
    <button type="button" on.click={on.close()}>"Cancel"</button>
    <button class="primary">{accept}</button>
  </footer>
}
