// What goes around the screens.
import avatar { Avatar }
import icons { Icon }
import router
import widgets/dialog
import widgets/toasts
import ../../src/account
import ../../src/promises
import ./sign_in { SignInAgain }

// Goes around every screen.
view Layout(children: view()) {
  <title>"Enough Clay for Friday"</title>
  if Server.session_ended { <SignInAgain/> }

  // An invisible screen keeps its typing and its scroll position.
  <div class.signed-out={Server.session_ended}>children()</div>

  // The last title wins, and the screen's may be private.
  if Server.session_ended { <title>"Sign in again"</title> }
}

// Goes around the screens that a visitor can see.
pub view Doorstep(children: view()) in Layout {
  <main class="flow narrow">children()</main>
}

// Goes around the screens that need an account.
pub view Shell(children: view()) in Layout {
  live me = await Server.account.me()

  // Shows what the rest of the club has done meanwhile.
  task live { await Server.follow_changes() }

  <div class="shell">
    <header>
      <a class="brand" href="/"><Icon name={icons.clapperboard}/>"Enough Clay"</a>
      <nav>
        <NavLink section="" icon={icons.pin}>"Board"</NavLink>
        if @me.family is not none {
          <PromisesLink/>
        } else if @me.is_teacher {
          <LinkIfPromised/>
        }
        if @me.is_teacher {
          <NavLink section="days" icon={icons.calendar_days}>"Filming days"</NavLink>
          <NavLink section="cupboard" icon={icons.archive}>"Cupboard"</NavLink>
          <NavLink section="not-brought" icon={icons.package_x}>"Not brought"</NavLink>
          <NavLink section="people" icon={icons.users}>"Families"</NavLink>
        }
      </nav>
      <a class="row account-link" href="/account" aria-label="Your account">
        <Avatar name={@me.name}/>
        <span class="wide-only">{@me.name}</span>
      </a>
    </header>
    <main class="flow">children()</main>
  </div>
  <dialog.ConfirmDialog/>
  <toasts.ToastList/>
}

view PromisesLink() {
  <NavLink section="promises" icon={icons.backpack}>"My promises"</NavLink>
}

// A teacher who has left their family still has what they'd promised.
view LinkIfPromised() {
  live bags = Server.promises.mine()

  if @bags is some(bags) and not bags.is_empty() { <PromisesLink/> }
}

view NavLink(section: Str, icon: icons.Drawing, children: view()) {
  live is_current = (router.segments().first() else "") == section
  live address: Href = if section.is_empty() { "/" } else { "/{section}" }

  <a href={@address} aria-current={if @is_current { "page" }}>
    <Icon name={icon}/>children()
  </a>
}
