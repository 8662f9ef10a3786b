// The frames that go around the screens.
import avatar { Avatar }
import icons { Icon }
import router
import widgets/dialog
import widgets/toasts
import widgets/tooltips
import ../../src/account
import ./sign_in { SignInAgain }

// Goes around every screen.
pub view Layout(children: view()) {
  <title>"Support at My Pace"</title>
  if Server.session_ended { <SignInAgain/> }

  // An invisible screen keeps its typing and its scroll position.
  <div class.signed-out={Server.session_ended}>children()</div>

  // The last title wins, and the screen's may be private.
  if Server.session_ended { <title>"Sign in again"</title> }
}

// Goes around the forms that a visitor may use.
pub view NarrowLayout(children: view()) in Layout { <main class="flow narrow">children()</main> }

// Goes around the screens that need an account.
pub view Shell(children: view()) in Layout {
  live profile = await Server.account.profile()

  task live { await Server.follow_changes() }

  <div class="shell">
    <header>
      <a class="brand" href="/"><Icon name={icons.footprints}/>"My Pace"</a>
      if @profile.role is :employee {
        <nav>
          <NavLink section="check-in"><Icon name={icons.circle_check}/>"Check in"</NavLink>
          <NavLink section="tasks"><Icon name={icons.list_checks}/>"My tasks"</NavLink>
          <NavLink section="history"><Icon name={icons.book_open}/>"History"</NavLink>
          <NavLink section="visits"><Icon name={icons.calendar}/>"Visits"</NavLink>
          <NavLink section="team"><Icon name={icons.users}/>"My team"</NavLink>
        </nav>
      } else if @profile.role is :coach {
        <nav>
          <NavLink section="employees"><Icon name={icons.users}/>"Employees"</NavLink>
          <NavLink section="agenda"><Icon name={icons.calendar}/>"Visits"</NavLink>
        </nav>
      }
      <div class="row">
        <a class="account" href="/account" aria-label="Your account">
          <Avatar name={@profile.name}/>
          <span class="account-name">{@profile.name}</span>
        </a>
        <button class="ghost" on.click={Server.sign_out("/")}>"Sign out"</button>
      </div>
    </header>
    <main class="flow">children()</main>
  </div>
  <dialog.ConfirmDialog/>
  <toasts.ToastList/>
  <tooltips.Tooltips/>
}

view NavLink(section: Str, children: view()) {
  <a href="/{section}" aria-current={if router.segments().first() == section { "page" }}>
    children()
  </a>
}

pub view BackLink(label: Str, ...a) {
  <a class="back-link" ...><Icon name={icons.arrow_left}/>{label}</a>
}

// An input and its label. If what's typed is refused, Stet puts the reason after the label, inside
// the div.
pub view Field(label: Str, ...input) {<div><label>{label} <input .../></label></div>}
