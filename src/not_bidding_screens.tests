// Saying "Not bidding", and seeing who has said it, through the page.
import test_tabs { BrowserTab, css }
import server/scenarios { kill, start, wait }
import ./cast { Cast, cast, cast_asking, four_suppliers }
import ./helpers {
  add_to, award_to, bid, choice_of, mail_from, positions, post_order, roster, say_no, sign,
  type_terms, undo_no,
}
import ./main { catch_up, play }
import ./orders
import ./questions
import ./standings

with scenarios, test_tabs

fn press_not_bidding(tab: BrowserTab, reason: Str) {
  tab.type("Reason (optional)", reason)
  tab.click("Not bidding")
}

// ## A supplier's screens

test "a supplier says it, replaces the reason from a second tab, and undoes it from both" {
  play(() => {
    Cast { birch, .. } = cast_asking(four_suppliers)
    (first, second, board) =
      (birch.open_tab("/orders/101"), birch.open_tab("/orders/101"), birch.open_tab("/"))
    expect not first.is_visible("Undo")
    press_not_bidding(first, "No truck")
    expect sign(first) == "You're not bidding" and first.is_visible("Your reason: No truck")
    press_not_bidding(second, "No driver")
    wait(catch_up)
    expect first.is_visible("Your reason: No driver")
      and board.texts(css(".strip")) == ["Not bidding"]

    press_not_bidding(first, "x".repeat(501))
    expect first.texts(css(".field-error")) == ["Keep the reason to 500 characters."]
    expect first.is_visible("Your reason: No driver")
      and first.value("Reason (optional)").size == 501
    press_not_bidding(first, "   ")
    expect first.is_visible("You gave no reason.")

    first.type("Ask the purchaser", "Would June do?")
    first.click("Ask")
    expect first.is_visible("Would June do?") and sign(first) == "You're not bidding"

    for tab in [first, second] {
      tab.click("Undo")
      expect sign(tab) == "You haven't bid yet" and not tab.is_visible("Undo")
      expect tab.count(css("#notices > *, .form-error, .field-error")) == 0
    }

    wait(catch_up)
    expect board.texts(css(".strip")) == ["You haven't bid yet"]
  })
}

test "pressing it again without typing keeps the reason, and undoing it empties the field" {
  play(() => {
    Cast { birch, .. } = cast_asking(four_suppliers)
    tab = birch.open_tab("/orders/101")
    press_not_bidding(tab, "No truck")
    if each(false, true) { tab.reload() }
    tab.click("Not bidding")
    expect positions([birch], 101) == [:not_bidding("No truck")]
    tab.click("Undo")
    expect tab.value("Reason (optional)") == ""
  })
}

test "a supplier who isn't bidding can bid without undoing it, and keeps the terms that they typed" {
  play(() => {
    Cast { harlow, birch, .. } = cast_asking(four_suppliers)
    bid(harlow, 101, 18_000)
    tab = birch.open_tab("/orders/101")
    type_terms(tab, "17900", "7", "30")
    press_not_bidding(tab, "No truck")
    expect tab.texts(css(".total dd")) == ["$18,830.00"]
    tab.click("Place bid")
    tab.click("Send the bid")
    expect sign(tab) == "You are currently first" and not tab.screen().contains("No truck")
    expect not tab.is_visible("Not bidding") and not tab.is_visible("Undo")
  })
}

test "a supplier who has bid from another tab is told why they can't say it" {
  play(() => {
    Cast { kim, harlow, .. } = cast_asking(four_suppliers)
    tab = harlow.open_tab("/orders/101")
    bid(harlow, 101, 18_000)
    tab.click("Not bidding")
    wait(catch_up)
    expect tab.screen().contains("You've already bid on this order")
    expect sign(tab) == "You are currently first"
    kim.send(Server.standings.set_aside(choice_of(kim, 101, "Harlow"), "No."))
    wait(catch_up)
    expect sign(tab) == "Your bid was set aside" and not tab.is_visible("Not bidding")
  })
}

test "once bidding has ended, it still shows but can't be changed" {
  play(() => {
    Cast { kim, harlow, birch, dale, .. } = cast_asking(four_suppliers, open_for: 1m)
    bid(harlow, 101, 18_000)
    say_no(birch, "No truck")
    wait(1m)
    tab = birch.open_tab("/orders/101")
    expect sign(tab) == "You're not bidding" and tab.is_visible("Your reason: No truck")
    for client in [birch, dale] {
      expect client.open_tab("/orders/101").count(css("main form")) == 0
    }

    expect birch.open_tab("/").texts(css(".strip")) == ["Not bidding"]
    award_to(kim, 101, "Harlow")
    expect birch.open_tab("/past").is_visible("You didn't bid")
  })
}

test "a screen that hasn't heard of a cancellation says why it's too late" {
  button = each("Undo", "Not bidding")
  play(() => {
    Cast { kim, birch, .. } = cast_asking(four_suppliers)
    say_no(birch, "No truck")
    expect not kim.open_tab("/orders/101").is_visible("Not bidding")
    tab = birch.open_tab("/orders/101")
    kim.send(Server.orders.cancel(101, "The job is off."))
    tab.click(button)
    wait(catch_up)
    expect tab.screen().contains("Bidding has ended, so it's too late to change your answer.")
    expect positions([birch], 101) == [:not_bidding("No truck")]
  })
}

// ## A purchaser's screen

test "purchasers see who isn't bidding and why, without a reload, and still after the award" {
  play(() => {
    Cast { kim, pat, harlow, birch, coastal, dale } = cast_asking(four_suppliers, open_for: 1m)
    bid(harlow, 101, 18_000)
    offices = [kim, pat].map(it => it.open_tab("/orders/101/standings"))
    rivals = [harlow, dale].map(it => it.open_tab("/orders/101"))
    expect mail_from(() => {
      press_not_bidding(coastal.open_tab("/orders/101"), "   ")
      press_not_bidding(birch.open_tab("/orders/101"), "No studs until May")
    }) == []

    answered: List<Text> = [
      "1 of 4 have bid, 2 not bidding",
      "Dale, dale@example.com, No bid",
      "Birch, birch@example.com, Not bidding, No studs until May",
      "Coastal, coastal@example.com, Not bidding",
      "Harlow, harlow@example.com, Has bid",
    ]

    for office in offices {
      expect roster(office) == answered and office.count(css(".audience td button")) == 3
      expect not office.is_visible("Take off harlow@example.com")
    }

    expect rivals.map(sign) == ["You are currently first", "You haven't bid yet"]
    for tab in rivals { expect not tab.received_text().contains("No studs") }

    wait(1m)
    award_to(kim, 101, "Harlow")
    wait(catch_up)
    expect roster(offices[0]) == answered and offices[0].count(css(".audience td button")) == 0
    kill()
    start([])
    expect roster(pat.open_tab("/orders/101/standings")) == answered
  })
}

test "a purchaser's list follows a new reason, an undo and a bid" {
  play(() => {
    Cast { kim, harlow, birch, .. } = cast_asking(four_suppliers)
    office = kim.open_tab("/orders/101/standings")
    for reason in ["No truck", "No driver"] {
      say_no(birch, reason)
      wait(catch_up)
      expect roster(office)[0] == "0 of 4 have bid, 1 not bidding"
      expect roster(office)[4] == "Birch, birch@example.com, Not bidding, {reason}"
    }

    undo_no(birch)
    wait(catch_up)
    expect roster(office)[..2] == ["0 of 4 have bid", "Birch, birch@example.com, No bid"]
    say_no(birch, "No truck")
    bid(harlow, 101, 18_000)
    bid(birch, 101, 17_900)
    wait(catch_up)
    expect roster(office)[0] == "2 of 4 have bid"
    expect roster(office)[3] == "Birch, birch@example.com, Has bid"
  })
}

test "a purchaser takes off someone who isn't bidding, who starts afresh when they're added again" {
  play(() => {
    Cast { kim, birch, coastal, .. } = cast_asking(four_suppliers)
    for supplier in [birch, coastal] { say_no(supplier, "No truck") }
    coastal.send(Server.questions.ask(101, "Would June do?"))
    office = kim.open_tab("/orders/101/standings")
    office.click("Take off coastal@example.com")
    expect office.has_text(css("body"), "Coastal has asked a question about this order")
    office.click("Take off birch@example.com")
    expect roster(office)[0] == "0 of 3 have bid, 1 not bidding"
    add_to(kim, 101, ["Birch"])
    wait(catch_up)
    expect roster(office)[..2]
      == ["0 of 4 have bid, 1 not bidding", "Birch, birch@example.com, No bid"]
  })
}

test "a similar order starts with those who weren't bidding ticked, and nobody marked" {
  play(() => {
    Cast { kim, birch, .. } = cast_asking(four_suppliers)
    say_no(birch, "No truck")
    office = kim.open_tab("/orders/101/standings")
    office.click("More")
    office.click("Post a similar order")
    expect office.is_visible("4 suppliers ticked")
    office.type("Bidding ends", "2027-03-09T12:00")
    office.click("Post the order")
    expect office.address() == "/orders/102/standings" and roster(office)[0] == "0 of 4 have bid"
    expect roster(office)[1..].count(it => it.ends_with("No bid")) == 4
  })
}

test "an order for everyone lists just those who aren't bidding, and nobody can be taken off" {
  play(() => {
    Cast { kim, harlow, birch, dale, .. } = cast()
    bid(harlow, post_order(kim), 18_000)
    office = kim.open_tab("/orders/101/standings")
    say_no(dale)
    press_not_bidding(birch.open_tab("/orders/101"), "No truck")
    wait(catch_up)
    expect roster(office) == [
      "Open to every supplier",
      "2 not bidding",
      "Birch, birch@example.com, Not bidding, No truck",
      "Dale, dale@example.com, Not bidding",
    ]

    expect office.count(css(".audience button:not(th *)")) == 0
    undo_no(birch)
    bid(dale, 101, 18_000)
    wait(catch_up)
    expect roster(office) == ["Open to every supplier"]
  })
}

test "a reason of 500 characters with no spaces fits on a phone, for the supplier and the purchaser" {
  set_time_limit(3m)
  play(() => {
    (Cast { kim, birch, .. }, reason) = (cast_asking(four_suppliers), "W".repeat(500))
    tab = birch.open_tab("/orders/101")
    tab.resize(320, 700)
    press_not_bidding(tab, reason)
    expect tab.is_visible("Your reason: {reason}")
    expect not tab.overflows_horizontally(css("html, .sign, .not-bidding"))
    office = kim.open_tab("/orders/101/standings")
    for width in [320, 700, 1_280] {
      office.resize(width, 700)
      expect office.is_visible(reason)
      expect not office.overflows_horizontally(css("html, .audience, .asked, .asked :is(div, td)"))
    }
  })
}
