// The frames that go around the screens.
import avatar { Avatar }
import icons { Icon }
import router
import widgets/dialog
import widgets/toasts
import ../../src/account
import ./sign_in { SignInAgain }

// Goes around every screen, including the sign-in form.
pub view Layout(children: view()) {
  <title>"Hold Your Own Voice"</title>
  if Server.session_ended { <SignInAgain/> }

  // An invisible screen keeps its typing and its scroll position.
  <div class.signed-out={Server.session_ended}>children()</div>
  <dialog.ConfirmDialog/>

  // A toast may stay for hours, and have a singer's address in it.
  if not Server.session_ended { <toasts.ToastList/> }

  // The last title wins, and the screen's may be private.
  if Server.session_ended { <title>"Sign in again"</title> }
}

// Goes around a small form that needs no account.
pub view Narrow(children: view()) in Layout { <main class="flow narrow">children()</main> }

// Goes around the screens that need an account.
pub view Shell(children: view()) in Layout {
  live me = await Server.account.me()

  task live { await Server.follow_changes() }

  // A day can begin or end without anything being saved.
  task follow_clock {
    loop {
      await sleep(5m)
      Server.refresh()
    }
  }

  <div class="shell">
    <header>
      <a class="brand" href="/"><Icon name={icons.waves}/>"Hold Your Own Voice"</a>
      <nav>
        <NavLink href="/" section=""><Icon name={icons.house}/>"Home"</NavLink>
        <NavLink href="/songs" section="songs"><Icon name={icons.music}/>"Songs"</NavLink>
        <NavLink href="/rehearsals" section="rehearsals">
          <Icon name={icons.calendar_days}/>"Rehearsals"
        </NavLink>
        if @me.is_teacher {
          <NavLink href="/singers" section="singers"><Icon name={icons.users}/>"Singers"</NavLink>
        }
      </nav>
      <div class="row">
        <a href="/account" class="account-link" aria-label="Your account">
          <Avatar name={@me.name}/>
          <span class="wide-only">{@me.name}</span>
        </a>
        <button
          class="ghost icon"
          aria-label="Sign out"
          title="Sign out"
          on.click={Server.sign_out("/")}
        >
          <Icon name={icons.log_out}/>
        </button>
      </div>
    </header>
    <main class="flow">children()</main>
  </div>
}

// `section` is the first segment of the addresses that the link stands for.
view NavLink(section: Str, children: view(), ...a) {
  <a aria-current={if (router.segments().first() else "") == section { "page" }} ...>
    children()
  </a>
}

// An input and its label. If what's typed is refused, Stet puts the reason after the label, inside
// the div.
pub view Field(label: Str, ...input) {<div><label>{label} <input .../></label></div>}
