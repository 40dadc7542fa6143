// What goes around the screens.
import avatar { Avatar }
import drafts
import icons { Icon }
import router
import widgets/dialog
import widgets/menus
import widgets/toasts
import widgets/tooltips
import ../../src/account { Me }
import ../../src/to_do
import ./sign_in { SignInAgain }

// Goes around every screen, including the sign-in form.
pub view Layout(children: view()) {
  <title>"True for Which Machines"</title>
  if Server.session_ended { <SignInAgain/> }

  // An invisible screen keeps its typing and its scroll position.
  <div class.signed-out={Server.session_ended}>children()</div>
  <dialog.ConfirmDialog/>
  <toasts.ToastList/>
  <tooltips.Tooltips/>

  // The last title wins, and the screen's may be private.
  if Server.session_ended { <title>"Sign in again"</title> }
}

// Goes around the screens that need an account.
pub view Shell(children: view()) in Layout {
  live me = await Server.account.me()

  // This works out the whole board, so no screen waits for it, or fails with it.
  live waiting = Server.to_do.count()

  task live { await Server.follow_changes() }

  <div class="shell">
    <header>
      <a class="brand" href="/"><Icon name={icons.book_check}/>"True for Which Machines"</a>
      <nav>
        <NavLink href="/" under={["", "sections", "pumps"]}>
          <Icon name={icons.chart_gantt}/>"Board"
        </NavLink>
        <NavLink href="/to-do" under={["to-do"]}>
          <Icon name={icons.list_checks}/>"To do"
          if @waiting is some(count) and count > 0 { <span class="badge primary">"{count}"</span> }
        </NavLink>
        <NavLink href="/changes" under={["changes"]}><Icon name={icons.wrench}/>"Changes"</NavLink>
        <NavLink href="/parts" under={["parts"]}><Icon name={icons.cog}/>"Parts"</NavLink>
      </nav>
      <div class="row"><AccountMenu me={@me}/></div>
    </header>
    <main class="flow">
      children()
      <drafts.UnsavedDrafts/>
    </main>
  </div>
}

// Goes around the small forms that a visitor may use.
pub view Lobby(children: view()) in Layout { <main class="flow narrow">children()</main> }

// The link is marked while the address begins with one of the segments in `under`.
view NavLink(under: List<Text>, children: view(), ...a) {
  <a aria-current={if under.has(router.segments().first() else "") { "page" }} ...>
    children()
  </a>
}

view AccountMenu(me: Me) {
  <menus.Menu aria-label="Your menu" class="ghost">
    view label() {
      <Avatar name={me.name}/>
      <span class="wide-only">
        <span class="two-lines">{me.name} <small>{me.role.label}</small></span>
      </span>
    }
    <menus.MenuLink href="/account">"Your account"</menus.MenuLink>
    if me.duties.has(:manage_people) { <menus.MenuLink href="/people">"People"</menus.MenuLink> }
    <menus.MenuItem on.click={Server.sign_out("/")}>"Sign out"</menus.MenuItem>
  </menus.Menu>
}

// An input and its label. If what's typed is refused, Stet puts the reason after the label, inside
// the div.
pub view Field(label: Str, ...input) {<div><label>{label} <input .../></label></div>}
