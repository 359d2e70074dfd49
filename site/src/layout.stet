// What the screens share.
import avatar { Avatar }
import drafts
import icons { Icon }
import router
import widgets/dialog
import widgets/toasts
import ../../src/account
import ./sign_in { SignInAgain }

// Goes around every screen, including the sign-in form.
pub view Layout(children: view()) {
  <title>"Lamma"</title>
  if Server.session_ended { <SignInAgain/> }

  // An invisible screen keeps its typing and its scroll position.
  <div class.signed-out={Server.session_ended}>children()</div>
  <dialog.ConfirmDialog/>
  <toasts.ToastList/>

  // The last title wins, and the screen's may be private.
  if Server.session_ended { <title>"Sign in again"</title> }
}

// Goes around the screens that need no account.
pub view Plain(children: view()) in Layout { <main class="flow narrow">children()</main> }

// Goes around the screens that need one.
pub view Shell(children: view()) in Layout {
  live me = await Server.account.me()

  task live { await Server.follow_changes() }

  <div class="shell">
    <header>
      <a class="brand" href="/"><Icon name={icons.moon_star}/>"Lamma"</a>
      <nav>
        if @me.role is :actor {
          <a href="/offers" aria-current={current("offers")}>
            <Icon name={icons.mail_open}/>
            "Offers"
          </a>
          <a href="/days" aria-current={current("days")}>
            <Icon name={icons.calendar_days}/>
            "Free days"
          </a>
          <a href="/profile" aria-current={current("profile")}>
            <Icon name={icons.user_round}/>
            "Profile"
          </a>
        } else {
          <a href="/castings" aria-current={current("castings")}>
            <Icon name={icons.clapperboard}/>
            "Castings"
          </a>
          <a href="/roster" aria-current={current("roster")}>
            <Icon name={icons.users_round}/>
            "Roster"
          </a>
          <a href="/people" aria-current={current("people")}>
            <Icon name={icons.key_round}/>
            "People"
          </a>
        }
      </nav>
      <div class="row">
        <a class="me" href="/account" aria-label="Your account">
          <Avatar name={@me.name}/>
          <span class="wide-only">{@me.name}</span>
        </a>
        <button class="ghost small" on.click={Server.sign_out("/")}>"Sign out"</button>
      </div>
    </header>
    <main class="flow"><drafts.UnsavedDrafts/>children()</main>
  </div>
}

// Gives a link's aria-current, from the first segment of its address.
fn current(section: Str) -> Literal? {
  if (router.segments().first() else "") == section { "page" } else { none }
}

// An input and its label. If what's typed is refused, Stet puts the reason after the label, inside
// the div.
pub view Field(label: Str, ...input) {<div><label>{label} <input .../></label></div>}
