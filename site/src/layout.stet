// What the screens share.
import avatar { Avatar }
import icons { Icon }
import router
import widgets/dialog
import widgets/menus
import widgets/toasts
import ../../src/pool
import ../../src/profile
import ./sign_in { SignInAgain }

// Goes around every screen.
pub view Layout(children: view()) {
  <title>"Whose Turn to Drive"</title>
  if Server.session_ended { <SignInAgain/> }

  // An invisible screen keeps its typing and its scroll position.
  <div class.signed-out={Server.session_ended}>children()</div>

  // The last title wins, and the screen's may be private.
  if Server.session_ended { <title>"Sign in again"</title> }
}

// Goes around the screens that a visitor can open.
pub view VisitorLayout(children: view()) in Layout { <main class="flow narrow">children()</main> }

// Goes around the screens that need an account.
pub view Shell(children: view()) in Layout {
  live me = await Server.profile.me()
  live settings = await Server.pool.details()

  task live { await Server.follow_changes() }

  <div class="shell">
    <header>
      <a class="brand" href="/"><Icon name={icons.car_front}/>{@settings.name}</a>
      <nav>
        <NavLink href="/" section=""><Icon name={icons.calendar_days}/>"Week"</NavLink>
        <NavLink href="/balances" section="balances"><Icon name={icons.scale}/>"Balances"</NavLink>
        <NavLink href="/trips" section="trips"><Icon name={icons.route}/>"Trips"</NavLink>
        if @me.is_coordinator {
          <NavLink href="/people" section="people"><Icon name={icons.users}/>"People"</NavLink>
          <NavLink href="/settings" section="settings">
            <Icon name={icons.settings}/>"Settings"
          </NavLink>
        }
      </nav>
      <menus.Menu class="ghost" aria-label="Your menu">
        view label() {
          <Avatar name={@me.profile.name}/>
          <span class="own-name wide-only">{@me.profile.name}</span>
        }
        <menus.MenuLink href="/account">"Your car and account"</menus.MenuLink>
        <menus.MenuItem on.click={Server.sign_out("/")}>"Sign out"</menus.MenuItem>
      </menus.Menu>
    </header>
    children()
  </div>
  <dialog.ConfirmDialog/>
  <toasts.ToastList/>
}

view NavLink(section: Str, children: view(), ...a) {
  live is_current = (router.segments().first() else "") == section

  <a aria-current={if @is_current { "page" }} ...>
    children()
  </a>
}

// An input and its label. If what's typed is refused, Stet puts the reason after the label, inside
// the div.
pub view Field(label: Str, ...input) {<div><label>{label} <input .../></label></div>}
