// What the screens share.
import avatar { Avatar }
import icons { Icon }
import router
import widgets/dialog
import widgets/toasts
import widgets/tooltips
import ../../src/account
import ./sign_in { SignInAgain }

// Goes around every screen.
pub view Layout(children: view()) {
  <title>"Whose Days Were These"</title>
  if Server.session_ended { <SignInAgain/> }

  // An invisible screen keeps its typing and its scroll position.
  <div class.signed-out={Server.session_ended}>children()</div>

  // The last title wins, and the screen's may be private.
  if Server.session_ended { <title>"Sign in again"</title> }
}

// Goes around a single form that needs no account.
pub view Narrow(children: view()) in Layout { <main class="flow narrow">children()</main> }

// Goes around the screens that need an account.
pub view Shell(children: view()) in Layout {
  live name = await Server.account.my_name()
  live is_staff = await Server.account.is_staff()
  live is_manager = await Server.account.is_manager()
  live section = router.segments().first() else "cases"

  // This brings what the other parties have written, and the new day at midnight.
  task live { await Server.follow_changes() }

  <div class="shell">
    <header>
      <a class="brand" href="/"><Logo/>"Whose Days Were These"</a>
      if @is_staff {
        <nav>
          <a href="/" aria-current={if @section == "cases" { "page" }}>
            <Icon name={icons.house}/>
            "Cases"
          </a>
          <a href="/people" aria-current={if @section == "people" { "page" }}>
            <Icon name={icons.users}/>
            "People"
          </a>
          if @is_manager {
            <a href="/office" aria-current={if @section == "office" { "page" }}>
              <Icon name={icons.landmark}/>
              "Office"
            </a>
          }
        </nav>
      }
      <div class="row end">
        <a class="me" href="/account" aria-label="Your account">
          <Avatar name={@name}/>
          <span class="wide-only"><span class="typed">{@name}</span></span>
        </a>
        <button class="ghost small" on.click={Server.sign_out("/")}>"Sign out"</button>
      </div>
    </header>
    <main class="flow">children()</main>
    <dialog.ConfirmDialog/>
    <toasts.ToastList/>
    <tooltips.Tooltips/>
  </div>
}

// Three waits that overlap, in the parties' colors.
pub view Logo() {
  <svg class="logo" viewBox="0 0 24 24" aria-hidden="true">
    <rect class="tenant" x="1" y="3" width="11" height="5" rx="1.5"/>
    <rect class="landlord" x="7" y="9.5" width="10" height="5" rx="1.5"/>
    <rect class="office" x="10" y="16" width="13" height="5" rx="1.5"/>
  </svg>
}

// An input and its label. If what's typed is refused, Stet puts the reason after the label, inside
// the div.
pub view Field(label: Str, ...input) {<div><label>{label} <input .../></label></div>}
