// The page. Each screen is a view with an address, in one of the files that's imported here.
import calls { CallError }
import site
import ./layout { Layout }
import ./account_screen
import ./board_screen
import ./new_order_screen
import ./order_screen
import ./past_screen
import ./people_screen
import ./reset_screens
import ./server_clock { BrowserClock, DeviceClock }
import ./standings_screen
import ./welcome { Welcome }

const config = site.Config {}

with DeviceClock = BrowserClock {}

// This takes a screen's place if there's no such address, or if a query that the screen awaits is
// refused.
view ErrorPage(error: CallError) at else in Layout {
  // If a session has just ended, the layout is already offering a sign-in.
  if error.kind is :signed_out and not Server.session_ended {
    <Welcome/>
  } else {
    <div class="empty refusal">
      <h1>{error.message}</h1>
      if error.code != "not_approved" { <a href="/">"Go to the orders"</a> }
    </div>
  }
}
