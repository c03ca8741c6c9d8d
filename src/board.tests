import test_tabs { open_tab }
import server/scenarios { anonymous }
import ./account { sign_in_by_form }
import ./main { play }
import ./people { invited }

test "a new board is empty, and a visitor has to sign in to see it" with scenarios, test_tabs {
  play(() => {
    expect anonymous().send(Server.board.list()) fails e and e.kind is :signed_out
    (_, tab) = (invited("ann"), open_tab("/"))
    sign_in_by_form(tab, "ann", "a-password")
    expect tab.is_visible("No orders are open.")
  })
}

test "signing out clears every tab" with scenarios, test_tabs {
  play(() => {
    (_, tab) = (invited("ann"), open_tab("/"))
    sign_in_by_form(tab, "ann", "a-password")
    open_tab("/").click("Sign out")
    expect tab.is_visible("Sign in") and not tab.is_visible("No orders are open.")
  })
}
