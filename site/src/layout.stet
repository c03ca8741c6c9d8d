// What the screens share.
import avatar { Avatar }
import drafts
import icons { Icon }
import router
import widgets/dialog
import widgets/toasts
import ../../src/account
import ../../src/people
import ./server_clock { ServerClock }
import ./sign_in { SignInAgain }

// Goes around every screen, including the sign-in form.
pub view Layout(children: view()) {
  <title>"You Are Currently Second"</title>
  if Server.session_ended { <SignInAgain/> }

  // An invisible screen keeps its typing and its scroll position.
  <div class.signed-out={Server.session_ended}>children()</div>
  <dialog.ConfirmDialog/>
  <toasts.ToastList/>

  // The last title wins, and the screen's may be private.
  if Server.session_ended { <title>"Sign in again"</title> }
}

// Goes around the screens that need an account.
pub view Shell(children: view()) in Layout {
  live me = await Server.account.me()
  live section = router.segments().first() else ""

  // A place changes whenever a rival bids, so every screen follows the server.
  task live { await Server.follow_changes() }

  <ServerClock/>
  <div class="shell">
    <header>
      <a class="brand" href="/"><Logo/>"Currently Second"</a>
      <nav>
        <a href="/" aria-current={if @section is "" | "orders" | "new-order" { "page" }}>
          <Icon name={icons.clipboard_list}/>
          "Orders"
        </a>
        <a href="/past" aria-current={if @section == "past" { "page" }}>
          <Icon name={icons.archive}/>
          "Past orders"
        </a>
        if @me.is_purchaser {
          <a href="/people" aria-current={if @section == "people" { "page" }}>
            <Icon name={icons.users}/>
            "People"
            <NewcomerCount/>
          </a>
        }
      </nav>
      <div class="row">
        <a class="account-link" href="/account" aria-label="Your account">
          <Avatar name={@me.name}/>
          <span class="wide-only">{@me.name}</span>
        </a>
        <button class="ghost small" on.click={Server.sign_out("/")}>"Sign out"</button>
      </div>
    </header>
    <main class="flow">children() <drafts.UnsavedDrafts/></main>
  </div>
}

view NewcomerCount() {
  live count = Server.people.waiting_count()

  if @count is some(waiting) and waiting > 0 { <span class="badge chasing">"{waiting} new"</span> }
}

// Goes around the forms for someone who can't sign in.
pub view Narrow(children: view()) in Layout { <main class="flow narrow">children()</main> }

pub view Logo() {
  <span class="logo" aria-hidden="true">"2"<small>"nd"</small></span>
}

// An input and its label. If what's typed is refused, Stet puts the reason after the label, inside
// the div.
pub view Field(label: Str, ...input) {<div><label>{label} <input .../></label></div>}

// A field for a number that has to be filled in. A dollar sign goes before it, and any other unit
// after it.
pub view UnitField(label: Str, unit: Str, ...input) {
  <div>
    <label>
      {label}
      <span class="input">
        if unit == "$" { <span aria-hidden="true">"$"</span> }
        <input aria-label={label} inputmode="decimal" autocomplete="off" required .../>
        if unit != "$" { <span aria-hidden="true">{unit}</span> }
      </span>
    </label>
  </div>
}
