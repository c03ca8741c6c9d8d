import tasks
import test_tabs { becomes_true, css }
import server/scenarios { TestClient, anonymous, kill, move_clock, start, wait }
import ../share/pricing { Price, Usd }
import ./cast { three_suppliers }
import ./helpers { bid, invited, joined, positions, post_order, sign, signed_in, type_terms }
import ./main { catch_up, play }
import ./orders

with scenarios

fn prices(supplier: TestClient, number: Int) -> List<Price> {
  supplier.send(Server.bidding.mine(number)).offers.map(it => it.terms.price)
}

test "places go by adjusted cost, so the cheapest price can come last" {
  play(() => {
    (number, all) = (post_order(signed_in("admin")), three_suppliers())
    expect positions(all, number) == [:no_bid, :no_bid, :no_bid]
    bid(all[0], number, 9_000, days: 14, credit: 0)   // 11,100
    bid(all[1], number, 10_000, days: 7, credit: 30)  // 10,930
    bid(all[2], number, 10_100, days: 7, credit: 60)  // 10,910
    expect positions(all, number) == [:place(3), :place(2), :place(1)]
    bid(all[0], number, 9_500, days: 9, credit: 0)  // 10,850
    expect positions(all, number) == [:place(1), :place(3), :place(2)]
    expect prices(all[0], number) == [9_500, 9_000]
  })
}

test "a tie goes to whoever reached that cost first, even if the clock is set back" {
  play(() => {
    (number, all) = (post_order(signed_in("admin")), three_suppliers())
    bid(all[0], number, 2_000)
    bid(all[2], number, 1_000)
    move_clock(-10m)
    bid(all[1], number, 1_150, days: 6)
    bid(all[0], number, 1_000)
    expect positions(all, number) == [:place(3), :place(2), :place(1)]
  })
}

test "a refused bid says why, and leaves the last one standing" {
  play(() => {
    (number, ann) = (post_order(signed_in("admin")), invited("Ann").0)
    bid(ann, number, 1_000)
    expect bid(ann, number, 1_000) fails e and e.message.contains("needs a lower adjusted cost")
    expect bid(ann, number, 900, days: 8) fails e and e.message.contains("needs a lower")
    expect bid(ann, number, 1, days: 22) fails e and e.message.contains("within 21 days")
    expect bid(ann, number, 1, credit: 61) fails e and e.message.contains("up to 60 days of credit")
    expect prices(ann, number) == [1_000]
  })
}

test "bids on one order have no bearing on another" {
  play(() => {
    (ada, all) = (signed_in("admin"), three_suppliers())
    (first, second) = (post_order(ada), post_order(ada))
    bid(all[0], first, 100)
    bid(all[0], second, 900)
    bid(all[1], second, 500)
    expect positions(all, first) == [:place(1), :no_bid, :no_bid]
    expect positions(all, second) == [:place(2), :place(1), :no_bid]
  })
}

test "only a supplier bids, and only on an order that's open" {
  play(() => {
    (ada, ann, mal) = (signed_in("admin"), invited("Ann").0, joined("Mal"))
    (number, canceled) = (post_order(ada), post_order(ada))
    ada.send(Server.orders.cancel(canceled, "The job is off."))
    expect bid(ada, number, 100) fails e and e.message == "Only suppliers can bid or ask questions."
    expect bid(mal, number, 100) fails e and e.kind is :forbidden
    expect positions([mal], number) fails e and e.kind is :forbidden
    expect bid(anonymous(), number, 100) fails e and e.kind is :signed_out
    expect bid(ann, 999, 100) fails e and e.kind is :not_found
    expect bid(ann, canceled, 100) fails e and e.message == "This order has been canceled."
    wait(2h - 1s)
    bid(ann, number, 100)
    wait(1s)
    expect bid(ann, number, 99) fails e and e.message.contains("The deadline has passed")
  })
}

test "suppliers who make the same bid at once all get different places" {
  play(() => {
    (number, all) = (post_order(signed_in("admin")), three_suppliers())
    _ = simulate(only: [], () => tasks.map_index(3, i => bid(all[i], number, 1_000)))
    places = positions(all, number)
    expect every place in 1..=3 { places.has(:place(place)) }
  })
}

test "of two revisions that a supplier sends at once, the lower one stands" {
  play(() => {
    (number, ann) = (post_order(signed_in("admin")), invited("Ann").0)
    _ = simulate(only: [], () => {
      tasks.map_index(2, i => bid(ann, number, if i == 0 { 900 } else { 950 }) catch _ {})
    })

    expect prices(ann, number) == [900] or prices(ann, number) == [900, 950]
  })
}

test "a bid is saved once, even if the server crashes or its disk fails" {
  play(() => {
    (number, all) = (post_order(signed_in("admin")), three_suppliers())
    same_call = all[1].with_header("idempotency-key", "first-bid")
    _ = simulate(() => bid(same_call, number, 1_000) catch _ {})
    bid(same_call, number, 1_000)
    kill()
    start([])
    bid(all[0], number, 1_000)
    expect prices(all[1], number) == [1_000]
    expect positions(all, number) == [:place(2), :place(1), :no_bid]
  })
}

// Each bid takes typing and two presses, so a thousand is more than anyone makes by hand.
test "a supplier can bid a thousand times at once, and then every ten minutes" {
  set_time_limit(2m)
  play(() => {
    (all, ada) = (three_suppliers(), signed_in("admin"))
    (number, other) = (post_order(ada), post_order(ada))
    for cut in 0..1_000 { bid(all[0], number, 9_000 - Usd(cut)) }
    expect bid(all[0], number, 900) fails e and e.message.contains("once every ten minutes")
    bid(all[0], other, 900)
    bid(all[1], number, 950)
    wait(10m)
    bid(all[0], number, 900)
    expect bid(all[0], number, 899) fails e and e.message.contains("once every ten minutes")
    expect positions(all, number) == [:place(1), :place(2), :no_bid]
  })
}

// ## Through the page

test "a supplier sees their cost worked out, bids, is passed, and gets back in front"
    with test_tabs {
  play(() => {
    (number, all) = (post_order(signed_in("admin")), three_suppliers())
    tab = all[0].open_tab("/orders/{number}")
    expect sign(tab) == "You haven't bid yet"
    type_terms(tab, "18,400.50", "7", "30")
    expect tab.texts(css(".receipt dd")) == ["$18,400.50", "+ $1,050.00", "− $120.00", "$19,330.50"]
    tab.click("Place bid")
    expect tab.is_visible("Bid $18,400.50, delivered in 7 days, with 30 days of credit?")
    tab.click("Send the bid")
    expect sign(tab) == "You are currently first"

    bid(all[1], number, 18_321)
    expect becomes_true(catch_up, () => sign(tab) == "You are currently second")
    expect tab.is_disabled("Revise bid") and tab.value("Payment credit") == "30"
    type_terms(tab, "18500", "5", "45")
    expect tab.is_visible("That's $260.50 below your last bid.")
    tab.click("Revise bid")
    tab.click("Send the bid")
    expect sign(tab) == "You are currently first"
    expect tab.texts(css("tbody td:not(:first-child)")) == [
      "$18,500.00", "5 days", "45 days", "$19,070.00",
      "$18,400.50", "7 days", "30 days", "$19,330.50",
    ]

    expect tab.texts(css("tbody td:first-child")).all(it => it.starts_with("Mar 1, 2027, 9:00"))
    expect not tab.received_text().contains("18321")
  })
}

test "the form explains a bid that would be refused, and queries a steep cut" with test_tabs {
  play(() => {
    (number, ann) = (post_order(signed_in("admin")), invited("Ann").0)
    bid(ann, number, 18_000)
    tab = ann.open_tab("/orders/{number}")
    type_terms(tab, "18150", "6", "30")
    expect tab.is_visible("It has to be below your last bid's $18,930.00.")
    expect tab.is_disabled("Revise bid")
    type_terms(tab, "100", "22", "30")
    expect tab.is_visible("This order has to arrive within 21 days.")
    type_terms(tab, "0", "7", "30")
    tab.click("Revise bid")
    expect tab.is_visible("Enter a price from $0.01 to $100,000,000.")

    type_terms(tab, "1790", "7", "30")
    tab.click("Revise bid")
    expect tab.has_text(css("dialog"), "far below your last one of $18,000.00")
    tab.click("Cancel")
    expect prices(ann, number) == [18_000] and tab.value("Price, delivered") == "1790"
  })
}

test "a screen that's out of date can't undo a better bid from another device" with test_tabs {
  play(() => {
    (number, ann) = (post_order(signed_in("admin")), invited("Ann").0)
    bid(ann, number, 1_000)
    tab = ann.open_tab("/orders/{number}")
    type_terms(tab, "950", "7", "30")
    tab.click("Revise bid")
    bid(ann, number, 900)
    tab.click("Send the bid")
    expect tab.is_visible("A revision needs a lower adjusted cost than your last bid.")
    expect becomes_true(
      catch_up,
      () => tab.is_visible("It has to be below your last bid's $1,830.00."),
    )
    expect prices(ann, number) == [900, 1_000] and tab.value("Price, delivered") == "950"
  })
}

test "a supplier who has revised over a hundred times is shown the latest hundred" with test_tabs {
  play(() => {
    (number, ann) = (post_order(signed_in("admin")), invited("Ann").0)
    for cut in 0..=101 { bid(ann, number, 1_000 - Usd(cut)) }
    shown = prices(ann, number)
    expect shown.size == 100 and shown[0] == 899 and shown[99] == 998
    expect ann.open_tab("/orders/{number}").is_visible("Only your latest 100 are shown.")
  })
}

test "a bid is made once, whatever the network does" with test_tabs {
  play(() => {
    (number, ann) = (post_order(signed_in("admin")), invited("Ann").0)
    tab = ann.open_tab("/orders/{number}")
    type_terms(tab, "900", "7", "30")
    tab.click("Place bid")
    tab.set_network(
      each(:lost_request(1), :lost_reply(1), :repeat(5s)),
      only: "/_calls/bidding/offer",
    )
    tab.click("Send the bid")
    wait(45s)
    expect prices(ann, number) == [900] and sign(tab) == "You are currently first"
    expect not tab.screen().contains("A revision needs")
  })
}

test "a supplier is told if their bid arrives after the deadline" with test_tabs {
  play(() => {
    (ann, ada) = (invited("Ann").0, signed_in("admin"))
    number = post_order(ada, open_for: 10s)
    tab = ann.open_tab("/orders/{number}")
    type_terms(tab, "900", "7", "30")
    tab.click("Place bid")
    wait(9s)  // The page tries again after two seconds, which has to be too late as well.
    tab.set_network(:late_request(5s))
    tab.click("Send the bid")
    wait(6s)
    expect tab.screen().contains("The deadline has passed, so this bid wasn't taken.")
    expect becomes_true(20s, () => sign(tab) == "You didn't bid")
  })
}

test "a bid doesn't wait for the server's time, and nobody is told if that never comes"
    with test_tabs {
  play(() => {
    (number, ann) = (post_order(signed_in("admin")), invited("Ann").0)
    tab = ann.open_tab("/orders/{number}")
    tab.set_network(each(:late_reply(20s), :lost_reply(99)), only: "/_calls/board/time")
    tab.reload()
    type_terms(tab, "900", "7", "30")
    tab.click("Place bid")
    tab.click("Send the bid")
    expect sign(tab) == "You are currently first"
    wait(1m)
    expect tab.count(css("[role=alert]")) == 0 and tab.browser_messages().is_empty()
  })
}
