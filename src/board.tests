import test_tabs { BrowserTab, css, open_tab }
import server/scenarios { TestClient, anonymous, wait }
import ../share/pricing { Usd }
import ./cast { Cast, cast_with_bids, contest }
import ./helpers {
  award_to, bid, bring_to, choice_of, invited, post_order, say_no, sign, sign_in_by_form, signed_in,
}
import ./main { play }
import ./orders
import ./standings

test "a new board is empty, and a visitor has to sign in to see it" with scenarios, test_tabs {
  play(() => {
    expect anonymous().send(Server.board.current()) fails e and e.kind is :signed_out
    (_, tab) = (invited("ann"), open_tab("/"))
    sign_in_by_form(tab, "ann", "a-password")
    expect tab.is_visible("No orders are open.")
  })
}

test "signing out clears every tab" with scenarios, test_tabs {
  play(() => {
    (_, tab) = (invited("ann"), open_tab("/"))
    sign_in_by_form(tab, "ann", "a-password")
    open_tab("/").click("Sign out")
    expect tab.is_visible("Sign in") and not tab.is_visible("No orders are open.")
  })
}

// Order 101 is awarded to Cy, 102 is canceled, 103 has closed, and 105 closes before 104.
fn busy_board(purchaser: TestClient) -> List<TestClient> {
  (_, all) = contest(purchaser, open_for: 1m)
  for open_for in [1m, 1m, 9h, 3h] { _ = post_order(purchaser, open_for) }
  bid(all[0], 102, 700)
  bid(all[1], 103, 800)
  bid(all[0], 103, 900)
  bid(all[0], 104, 2_000)
  bid(all[1], 104, 1_500)
  bid(all[2], 104, 1_000)
  purchaser.send(Server.standings.set_aside(choice_of(purchaser, 104, "Cy"), "A typing mistake."))
  purchaser.send(Server.orders.cancel(102, "The job is off."))
  wait(61s)
  award_to(purchaser, 101, "Cy")
  all
}

test "a supplier's board has their own place on each order" with scenarios, test_tabs {
  play(() => {
    all = busy_board(signed_in("admin"))
    tab = all[0].open_tab("/")
    expect tab.texts(css("h2")) == ["Open for bids", "Waiting for the award"]
    expect tab.texts(css(".card .eyebrow")) == ["Order 105", "Order 104", "Order 103"]
    expect tab.texts(css(".strip"))
      == ["You haven't bid yet", "You are currently second", "You finished second"]
    expect tab.count(css("p", text: "2 materials for Alder Street, lot 4")) == 3
    expect not tab.is_visible("Post an order")
    tab.click("Past orders")
    expect tab.texts(css("tbody td:first-child")) == ["102", "101"]
    expect tab.texts(css("tbody td:last-child")) == ["Canceled", "You finished third"]
    expect all[2].open_tab("/past").texts(css("tbody td:last-child")) == ["Canceled", "You won"]
  })
}

test "a purchaser's board has each order's leader, and what's to be awarded comes first"
    with scenarios, test_tabs {
  play(() => {
    ada = signed_in("admin")
    _ = busy_board(ada)
    tab = ada.open_tab("/")
    expect tab.texts(css("h2")) == ["Ready to award", "Open for bids"]
    expect tab.texts(css(".card .eyebrow")) == ["Order 103", "Order 105", "Order 104"]
    expect tab.texts(css(".strip :is(strong, small)"))
      == ["Bo", "First of 2", "$1,730.00", "Bo", "First of 2", "$2,430.00"]
    tab.click(css(".card:has(.warning) a"))
    expect tab.address() == "/orders/103/standings"
    tab.click("Past orders")
    expect tab.texts(css("tbody td:nth-child(n + 4)"))
      == ["Canceled", "", "Awarded to Cy", "$10,910.00"]
  })
}

test "places are words up to the tenth, and only the winner's outcome is green"
    with scenarios, test_tabs {
  play(() => {
    (kim, names) = (invited("Kim", :purchaser).0, List.filled_by(11, i => Text("Firm{i + 1}")))
    (all, number) = (names.map(name => invited(name).0), post_order(kim, open_for: 1m))
    for i, supplier in all { bid(supplier, number, 18_000 + Usd(100 * i)) }
    for (supplier, told) in [(all[9], "tenth"), (all[10], "11th")] {
      expect sign(supplier.open_tab("/orders/101")) == "You are currently {told}"
      expect supplier.open_tab("/").texts(css(".strip")) == ["You are currently {told}"]
    }

    office = kim.open_tab("/orders/101/standings")
    expect office.texts(css(".supplier strong")) == names
    expect office.texts(css(".legend li")) == names[..8] and office.count(css("polyline")) == 8
    office.close()

    bring_to(kim, number, :awarded, leader: "Firm1")
    for (i, outcome) in [(0, "You won"), (9, "You finished tenth"), (10, "You finished 11th")] {
      past = all[i].open_tab("/past")
      expect past.texts(css("tbody td:last-child")) == [outcome]
      expect past.count(css("tbody .success")) == if i == 0 { 1 } else { 0 }
    }
  })
}

// Returns the words in that part of the screen, after its color.
fn toned(tab: BrowserTab, part: Str, words: Str) -> Text {
  tones = ["leading", "chasing", "quiet"].filter(tone => tab.count(css("{part}.{tone}")) == 1)
  "{tones.join("")}: {tab.texts(css(words)).join("")}"
}

test "each position has its own words and color on the sign, the board and Past orders"
    with scenarios, test_tabs {
  status = each(Status.open, :closed, :awarded)
  play(() => {
    Cast { kim, harlow, birch, coastal, dale, .. } = cast_with_bids()
    kim.send(Server.standings.set_aside(choice_of(kim, 101, "Coastal"), "No."))
    say_no(dale)
    all = [harlow, birch, coastal, dale, invited("Eve").0]
    bring_to(kim, 101, status, leader: "Harlow")
    (first, second, silent) = match status {
      :open => (
        "leading: You are currently first",
        "chasing: You are currently second",
        "quiet: You haven't bid yet",
      )
      :closed =>
        ("leading: You finished first", "quiet: You finished second", "quiet: You didn't bid")
      else => ("leading: You have won", "quiet: You finished second", "quiet: You didn't bid")
    }

    expect all.map(it => toned(it.open_tab("/orders/101"), ".sign", ".sign .wording"))
      == [first, second, "quiet: Your bid was set aside", "quiet: You're not bidding", silent]
    if status is :awarded {
      expect all.flat_map(it => it.open_tab("/past").texts(css("tbody td:last-child"))) == [
        "You won",
        "You finished second",
        "Your bid was set aside",
        "You didn't bid",
        "You didn't bid",
      ]
    } else {
      expect all.map(it => toned(it.open_tab("/"), ".strip", ".strip"))
        == [first, second, "quiet: Your bid was set aside", "quiet: Not bidding", silent]
    }
  })
}
