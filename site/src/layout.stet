// What the screens share.
import avatar { Avatar }
import icons { Icon }
import router
import widgets/dialog
import widgets/toasts
import ../../src/account
import ./sign_in { SignInAgain }

// Goes around every screen.
pub view Layout(children: view()) {
  <title>"Delivery Roads Drill"</title>
  if Server.session_ended { <SignInAgain/> }

  // An invisible screen keeps its typing and its scroll position.
  <div class.signed-out={Server.session_ended}>children()</div>

  // The last title wins, and the screen's may be private.
  if Server.session_ended { <title>"Sign in again"</title> }
}

// Goes around the screens for choosing a password.
pub view Doorway(children: view()) in Layout { <main class="flow narrow doorway">children()</main> }

// Goes around the screens that need an account.
pub view Shell(children: view()) in Layout {
  live me = await Server.account.me()

  task live { await Server.follow_changes() }

  <div class="shell">
    <header>
      <a class="brand" href="/"><Icon name={icons.signpost}/>"Roads Drill"</a>
      <nav>
        if @me.is_owner {
          <a href="/drivers" aria-current={current_if(["drivers"])}>
            <Icon name={icons.graduation_cap}/>"Drivers"
          </a>
        }
        <a href="/drill" aria-current={current_if(["drill", "journeys"])}>
          <Icon name={icons.truck}/>"Drill"
        </a>
        <a href="/rounds" aria-current={current_if(["rounds", "new-round"])}>
          <Icon name={icons.route}/>"Rounds"
        </a>
        <a href="/map" aria-current={current_if(["map"])}><Icon name={icons.map}/>"Map"</a>
        if @me.is_owner {
          <a href="/people" aria-current={current_if(["people"])}>
            <Icon name={icons.users}/>"People"
          </a>
        }
      </nav>
      <div class="row">
        <a class="account-link" href="/account" aria-label="Your account">
          <Avatar name={@me.name}/>
          <span class="wide-only">{@me.name}</span>
        </a>
        <button class="ghost small" on.click={Server.sign_out("/")}>"Sign out"</button>
      </div>
    </header>
    <main class="flow">children()</main>
  </div>
  <dialog.ConfirmDialog/>
  <toasts.ToastList/>
}

// Marks a link as the current one while the address begins with one of these.
fn current_if(sections: [Str]) -> Literal? {
  section = router.segments().first() else ""
  if sections.has(section) { "page" } else { none }
}

// An input and its label. If what's typed is refused, Stet puts the reason after the label, inside
// the div.
pub view Field(label: Str, ...input) {<div><label>{label} <input .../></label></div>}
