// What the screens share.
import icons { Icon }
import router
import widgets/dialog
import widgets/toasts
import ../../src/account
import ../../src/harvests
import ./sign_in { SignInAgain }

// Goes around every screen.
pub view Layout(children: view()) {
  <title>"Harvest This Week or Next"</title>
  if Server.session_ended { <SignInAgain/> }

  // An invisible screen keeps its typing and its scroll position.
  <div class.signed-out={Server.session_ended}>
    children()
    <dialog.ConfirmDialog/>
    <toasts.ToastList/>
  </div>

  // The last title wins, and the screen's may be private.
  if Server.session_ended { <title>"Sign in again"</title> }
}

// Goes around the forms that a visitor may use.
pub view Lobby(children: view()) in Layout { <main class="flow narrow">children()</main> }

// Goes around the screens that need an account.
pub view Shell(children: view()) in Layout {
  live me = await Server.account.me()
  live waiting = await Server.harvests.waiting_count()

  task live { await Server.follow_changes() }

  <div class="shell">
    <header>
      <a class="brand" href="/"><Icon name={icons.shrimp}/>"Harvest"</a>
      <nav>
        if not @me.is_buyer {
          <NavLink section="ponds" icon={icons.waves} href="/ponds">"Ponds"</NavLink>
        }
        <NavLink section="harvests" icon={icons.truck} href="/harvests">
          "Harvests"
          if @me.is_buyer and @waiting > 0 {
            <span class="badge warning waiting-count">"{@waiting}"</span>
          }
        </NavLink>
        <NavLink section="prices" icon={icons.tags} href="/prices">"Prices"</NavLink>
        if @me.is_buyer {
          <NavLink section="people" icon={icons.users} href="/people">"People"</NavLink>
        }
      </nav>
      <div class="row account">
        <a href="/account">{@me.name}</a>
        <button class="ghost small" on.click={Server.sign_out("/")}>"Sign out"</button>
      </div>
    </header>
    <main class="flow">children()</main>
  </div>
}

// `section` is the first part of the addresses at which this link is the current one.
view NavLink(section: Str, icon: icons.Drawing, children: view(), ...a) {
  <a aria-current={if router.segments().first() == section { "page" }} ...>
    <Icon name={icon}/>
    children()
  </a>
}
