import tasks
import test_tabs { BrowserTab, becomes_true, css }
import server/scenarios { wait }
import ../share/pricing { Usd }
import ./cast { Cast, cast_asking, contest, four_suppliers }
import ./helpers {
  award_to, bid, choice_of, invited, positions, post_order, sign, signed_in, status_of,
}
import ./main { catch_up, play }

with scenarios

test "a purchaser sees every bid in order of place, and a supplier can't" {
  play(() => {
    ada = signed_in("admin")
    (number, all) = contest(ada)
    everyone = ada.send(Server.standings.of(number)).bidders
    expect everyone.map(it => "{it.place else 0} {it.name} {it.cost} {it.steps.size}")
      == ["1 Cy 10910.00 1", "2 Bo 10930.00 2", "3 Ann 11100.00 1"]
    expect all[0].send(Server.standings.of(number)) fails e and e.kind is :forbidden
  })
}

test "an order is awarded after its deadline, to first place, by a purchaser" {
  play(() => {
    ada = signed_in("admin")
    (number, all) = contest(ada)
    to_cy = Server.standings.award(choice_of(ada, number, "Cy"))
    expect ada.send(to_cy) fails e and e.message.contains("until its deadline has passed")
    wait(2h + 1s)
    expect all[2].send(to_cy) fails e and e.kind is :forbidden
    expect award_to(ada, number, "Ann") fails e and e.message.contains("isn't in first place")
    ada.send(to_cy)
    expect status_of(ada, number) is :awarded
    expect positions(all, number) == [:place(3), :place(2), :won]
  })
}

test "nothing changes once an order is awarded" {
  play(() => {
    ada = signed_in("admin")
    (number, _) = contest(ada)
    cy = choice_of(ada, number, "Cy")
    wait(3h)
    ada.send(Server.standings.award(cy))
    for call in [
      Server.standings.award(cy),
      Server.standings.set_aside(cy, "Second thoughts"),
      Server.standings.put_back(cy),
      Server.orders.cancel(number, "Second thoughts"),
    ] {
      expect ada.send(call) fails e and e.message == "This order has already been awarded."
    }
  })
}

test "a bid that's set aside has no place and can't be revised, until it's put back" {
  play(() => {
    ada = signed_in("admin")
    (number, all) = contest(ada)
    cy = choice_of(ada, number, "Cy")
    expect all[1].send(Server.standings.set_aside(cy, "Ha")) fails e and e.kind is :forbidden
    ada.send(Server.standings.set_aside(cy, "No insurance."))
    expect positions(all, number) == [:place(2), :place(1), :set_aside("No insurance.")]
    expect bid(all[2], number, 5_000) fails e and e.message.contains("set your bid aside")
    expect all[2].send(Server.standings.put_back(cy)) fails e and e.kind is :forbidden

    // Bo matches Cy's cost meanwhile, but Cy got there first.
    bid(all[1], number, 9_980)
    ada.send(Server.standings.put_back(choice_of(ada, number, "Cy")))
    expect positions(all, number) == [:place(3), :place(2), :place(1)]
  })
}

test "a bid isn't set aside if it has been revised since the purchaser saw it" {
  play(() => {
    ada = signed_in("admin")
    (number, all) = contest(ada)
    seen = choice_of(ada, number, "Ann")
    bid(all[0], number, 9_000)
    expect ada.send(Server.standings.set_aside(seen, "Too slow.")) fails e
      and e.message.contains("revised that bid")
  })
}

test "if one purchaser awards a bid as another sets it aside, just one of them succeeds" {
  play(() => {
    purchasers = [signed_in("admin"), invited("Pat", :purchaser).0]
    (number, all) = contest(purchasers[0], open_for: 10s)
    cy = choice_of(purchasers[0], number, "Cy")
    wait(15s)
    presses = [Server.standings.award(cy), Server.standings.set_aside(cy, "No.")]
    replies = simulate(only: [], () => tasks.map_index(2, i => purchasers[i].post_call(presses[i])))
    expect replies.count(reply => reply.status() < 300) == 1
    is_awarded = status_of(all[2], number) is :awarded
    expect positions(all, number)[2] == if is_awarded { :won } else { :set_aside("No.") }
  })
}

// ## Through the page

// Returns the figures in each row of the standings, with a bar between them.
fn standings_shown(tab: BrowserTab) -> List<Text> {
  rows = `table[aria-label="Standings"] tbody tr`
  var shown = List<Text>()
  for i in 1..=tab.count(css(rows)) {
    shown.push(tab.texts(css("{rows}:nth-child({i}) :is(.plaque, .two-lines > *)")).join(" | "))
  }

  shown
}

test "the standings show how each bid comes to its cost, and follow the bidding" with test_tabs {
  play(() => {
    ada = signed_in("admin")
    (number, all) = contest(ada)
    wait(5m + 30s)
    tab = ada.open_tab("/orders/{number}/standings")
    expect standings_shown(tab) == [
      "1st | Cy | cy@example.com | Last bid 5 minutes ago | $10,100.00 | 7 days | + $1,050.00 | 60 days | − $240.00 | $10,910.00",
      "2nd | Bo | bo@example.com | Last bid 5 minutes ago | $10,000.00 | 7 days | + $1,050.00 | 30 days | − $120.00 | $10,930.00 | $20.00 behind",
      "3rd | Ann | ann@example.com | Last bid 5 minutes ago | $9,000.00 | 14 days | + $2,100.00 | 0 days | − $0.00 | $11,100.00 | $190.00 behind",
    ]

    expect tab.texts(css(".leader .name")) == ["Cy", "$10,910.00"]
    expect tab.is_visible(
      "Ann (ann@example.com) asks $1,100.00 less, but comes out $190.00 higher after waiting and credit."
    )
    expect not tab.is_visible("Award the order")

    bid(all[0], number, 8_810, days: 14, credit: 0)
    expect becomes_true(
      catch_up,
      () => standings_shown(tab)[1].ends_with("$10,910.00 | level, but later"),
    )
    expect tab.has_text(
      css(".comparison"),
      "Ann (ann@example.com) asks $1,290.00 less, but comes out level",
    )
  })
}

const record = `table[aria-label="Every bid"]`

test "the chart and the record have each bid in its turn" with test_tabs {
  play(() => {
    ada = signed_in("admin")
    (number, _) = contest(ada)
    tab = ada.open_tab("/orders/{number}/standings")
    expect tab.texts(css("tbody .two-lines > small"))
        .count(it => it.starts_with("Mar 1, 2027, 9:00"))
      == 4
    expect tab.texts(css("{record} .two-lines > span")) == ["Bo", "Cy", "Bo", "Ann"]
    expect tab.texts(css("{record} strong"))
      == ["$10,930.00", "$10,910.00", "$11,330.00", "$11,100.00"]
    expect tab.texts(css("{record} tr:nth-child(2) td:not(:first-child)"))
      == ["$10,100.00", "7 days", "60 days", "$10,910.00"]

    // The chart runs from $11,400 down to $10,900, and Bo bid second and fourth of four.
    expect tab.texts(css(".ticks span:is(:first-child, :last-child)")) == ["$11,400", "$10,900"]
    expect tab.texts(css(".legend .series-2")) == ["Bo"]
    expect tab.attribute(css(".series-2 polyline"), "points")
      == "37.5,14.0 87.5,14.0 87.5,94.0 100.0,94.0"

    ada.send(Server.standings.set_aside(choice_of(ada, number, "Ann"), "Too slow."))
    expect becomes_true(catch_up, () => tab.texts(css(".legend li")) == ["Bo", "Cy"])
  })
}

test "an adjusted cost below zero is listed and ranked like any other" with test_tabs {
  play(() => {
    Cast { kim, harlow, birch, .. } = cast_asking(four_suppliers)
    bid(harlow, 101, 100, days: 0, credit: 60)
    bid(birch, 101, 50, days: 0, credit: 30)
    own = harlow.open_tab("/orders/101")
    expect own.texts(css("th")) == ["Sent", "Price", "Delivery", "Credit", "Adjusted cost"]
    expect own.texts(css("tbody td:not(:first-child)"))
      == ["$100.00", "0 days", "60 days", "-$140.00"]
    office = kim.open_tab("/orders/101/standings")
    expect office.texts(css("{record} th"))
      == ["Supplier", "Price", "Delivery", "Credit", "Adjusted cost"]
    expect office.texts(css("{record} strong")) == ["-$70.00", "-$140.00"]
    second = standings_shown(office)[1]
    expect second.starts_with("2nd | Birch") and second.ends_with("-$70.00 | $70.00 behind")
  })
}

test "the record has each supplier's latest hundred bids, newest first" with test_tabs {
  play(() => {
    Cast { kim, harlow, birch, .. } = cast_asking(four_suppliers)
    for cut in 0..=100 { bid(harlow, 101, 18_000 - Usd(cut)) }
    bid(birch, 101, 19_000)
    tab = kim.open_tab("/orders/101/standings")
    expect tab.is_visible("Only each supplier's latest 100 are shown.")
    expect tab.texts(css("{record} strong"))[..3] == ["$19,930.00", "$18,830.00", "$18,831.00"]
    while not tab.is_disabled("Next page") { tab.click("Next page") }
    expect tab.texts(css("{record} tbody tr:last-child td:not(:first-child)"))
      == ["$17,999.00", "7 days", "30 days", "$18,929.00"]
  })
}

test "a purchaser sets the leader aside and awards the next, and each is told" with test_tabs {
  play(() => {
    ada = signed_in("admin")
    (number, all) = contest(ada, open_for: 1m)
    wait(61s)
    tab = ada.open_tab("/orders/{number}/standings")
    signs = all.map(it => it.open_tab("/orders/{number}"))
    expect signs.map(sign) == ["You finished third", "You finished second", "You finished first"]
    expect not signs[0].is_visible("Revise bid") and not tab.is_visible("Extend the deadline")
    tab.click("Change the bid from Cy")
    tab.click("Set aside…")
    tab.type("Reason", "No insurance.")
    tab.click("Set it aside")
    expect standings_shown(tab)[2]
      .starts_with("Out | Cy | cy@example.com | Set aside: No insurance.")
    wait(1s)
    tab.click("Award the order")
    expect tab.is_visible("Award the order to Bo (bo@example.com)?")
    tab.click("Award")
    expect tab.is_visible("Awarded to") and tab.texts(css(".leader .name")) == ["Bo", "$10,930.00"]
    expect tab.has_text(css(".leader"), "Awarded by Admin on Mar 1, 2027, 9:01")
    expect not tab.is_visible("Change the bid from Cy")
    wait(catch_up)
    expect signs.map(sign) == ["You finished second", "You have won", "Your bid was set aside"]
    expect signs[2].is_visible("The purchaser says: No insurance.")
    expect not signs[0].received_text().contains("insurance")
  })
}

test "a purchaser puts a bid back from the standings" with test_tabs {
  play(() => {
    ada = signed_in("admin")
    (number, _) = contest(ada)
    for name in ["Cy", "Ann"] {
      ada.send(Server.standings.set_aside(choice_of(ada, number, name), "No."))
    }

    tab = ada.open_tab("/orders/{number}/standings")
    expect tab.texts(css(".supplier :is(.plaque, strong)"))
      == ["1st", "Bo", "Out", "Ann", "Out", "Cy"]

    // Ann's price is the lowest, but she's no longer in the running.
    expect tab.count(css(".comparison")) == 0
    tab.click("Change the bid from Cy")
    tab.click("Put back in the ranking")
    expect tab.texts(css(".supplier :is(.plaque, strong)"))
      == ["1st", "Cy", "2nd", "Bo", "Out", "Ann"]
  })
}

test "a purchaser doesn't replace a reason that another has given meanwhile" with test_tabs {
  play(() => {
    (ada, pat) = (signed_in("admin"), invited("Pat", :purchaser).0)
    (number, all) = contest(ada)
    tab = pat.open_tab("/orders/{number}/standings")
    tab.click("Change the bid from Cy")
    tab.click("Set aside…")
    tab.type("Reason", "Is that price right?")
    ada.send(Server.standings.set_aside(choice_of(ada, number, "Cy"), "No insurance."))
    tab.click("Set it aside")
    expect positions(all, number)[2] == :set_aside("No insurance.")
    expect tab.has_text(css("dialog"), "since you saw it")
  })
}

test "a stale screen doesn't put back a bid that's now aside for another reason" with test_tabs {
  play(() => {
    (ada, pat) = (signed_in("admin"), invited("Pat", :purchaser).0)
    (number, all) = contest(ada)
    ada.send(Server.standings.set_aside(choice_of(ada, number, "Cy"), "Is that price right?"))
    tab = pat.open_tab("/orders/{number}/standings")
    tab.click("Change the bid from Cy")
    ada.send(Server.standings.put_back(choice_of(ada, number, "Cy")))
    ada.send(Server.standings.set_aside(choice_of(ada, number, "Cy"), "No insurance."))
    wait(each(0s, catch_up + 1s))
    tab.click("Put back in the ranking")
    expect positions(all, number)[2] == :set_aside("No insurance.")
  })
}

test "an award doesn't go to a leader who changed while it was being confirmed" with test_tabs {
  play(() => {
    ada = signed_in("admin")
    (number, _) = contest(ada, open_for: 1m)
    wait(61s)
    tab = ada.open_tab("/orders/{number}/standings")
    tab.click("Award the order")
    ada.send(Server.standings.set_aside(choice_of(ada, number, "Cy"), "No insurance."))
    wait(catch_up)
    tab.click("Award")
    expect tab.has_text(css("body"), "has changed since") and status_of(ada, number) is :closed
  })
}

test "a purchaser extends an order that has no bids, and later cancels it" with test_tabs {
  play(() => {
    ada = signed_in("admin")
    number = post_order(ada, open_for: 1m)
    tab = ada.open_tab("/orders/{number}/standings")
    expect tab.is_visible("Nobody has bid.")
    tab.click("More")
    tab.click("See what suppliers see")
    expect not tab.is_visible("Place bid") and not tab.is_visible("Ask")
    tab.click("Go to the standings")
    tab.click("Extend the deadline")
    tab.type("New deadline", "2027-03-01T09:03")
    tab.click("Extend")
    expect tab.has_text(css(".facts"), "Deadline Mar 1, 2027, 9:03")
    wait(185s)
    expect tab.has_text(css("main"), "Bidding has closed with no bid to award.")
    tab.click("More")
    tab.click("Cancel the order…")
    tab.type("Reason", "Nobody bid.")
    tab.click("Cancel the order")
    seen = invited("Ann").0.open_tab("/orders/{number}")
    expect seen.is_visible("This order was canceled. The purchaser says: Nobody bid.")
    expect not seen.is_visible("Place bid")
  })
}
