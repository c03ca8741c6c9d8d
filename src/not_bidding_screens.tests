// Saying "Not bidding", and seeing who has said it, through the page.
import test_tabs { BrowserTab, css }
import server/scenarios { wait }
import ./bidding { bid, positions, sign, type_terms }
import ./main { catch_up, play }
import ./not_bidding { four_asked, say_no }
import ./orders
import ./standings { choice_of }
import ./trades { Firms }

with scenarios, test_tabs

fn press_not_bidding(tab: BrowserTab, reason: Str) {
  tab.type("Reason (optional)", reason)
  tab.click("Not bidding")
}

// ## A supplier's screens

test "a supplier says it, replaces the reason from a second tab, and undoes it from both" {
  play(() => {
    Firms { birch, .. } = four_asked()
    (first, second, board) =
      (birch.open_tab("/orders/101"), birch.open_tab("/orders/101"), birch.open_tab("/"))
    expect not first.is_visible("Undo")
    press_not_bidding(first, "No truck")
    expect sign(first) == "You're not bidding" and first.is_visible("Your reason: No truck")
    press_not_bidding(second, "No driver")
    wait(catch_up)
    expect first.is_visible("Your reason: No driver")
      and board.texts(css(".strip")) == ["Not bidding"]

    press_not_bidding(first, "x".repeat(501))
    expect first.texts(css(".field-error")) == ["Keep the reason to 500 characters."]
    expect first.is_visible("Your reason: No driver")
      and first.value("Reason (optional)").size == 501
    press_not_bidding(first, "   ")
    expect first.is_visible("You gave no reason.")

    first.type("Ask the purchaser", "Would June do?")
    first.click("Ask")
    expect first.is_visible("Would June do?") and sign(first) == "You're not bidding"

    for tab in [first, second] {
      tab.click("Undo")
      expect sign(tab) == "You haven't bid yet" and not tab.is_visible("Undo")
      expect tab.count(css("#notices > *, .form-error, .field-error")) == 0
    }

    wait(catch_up)
    expect board.texts(css(".strip")) == ["You haven't bid yet"]
  })
}

test "a supplier who isn't bidding can bid without undoing it, and keeps the terms that they typed" {
  play(() => {
    Firms { harlow, birch, .. } = four_asked()
    bid(harlow, 101, 18_000)
    tab = birch.open_tab("/orders/101")
    type_terms(tab, "17900", "7", "30")
    press_not_bidding(tab, "No truck")
    expect tab.texts(css(".total dd")) == ["$18,830.00"]
    tab.click("Place bid")
    tab.click("Send the bid")
    expect sign(tab) == "You are currently first" and not tab.screen().contains("No truck")
    expect not tab.is_visible("Not bidding") and not tab.is_visible("Undo")
  })
}

test "a supplier who has bid from another tab is told why they can't say it" {
  play(() => {
    Firms { kim, harlow, .. } = four_asked()
    tab = harlow.open_tab("/orders/101")
    bid(harlow, 101, 18_000)
    tab.click("Not bidding")
    wait(catch_up)
    expect tab.screen().contains("You've already bid on this order")
    expect sign(tab) == "You are currently first"
    kim.send(Server.standings.set_aside(choice_of(kim, 101, "Harlow"), "No."))
    wait(catch_up)
    expect sign(tab) == "Your bid was set aside" and not tab.is_visible("Not bidding")
  })
}

test "once bidding has ended, it still shows but can't be changed" {
  play(() => {
    Firms { kim, harlow, birch, dale, .. } = four_asked(open_for: 1m)
    bid(harlow, 101, 18_000)
    say_no(birch, "No truck")
    wait(1m)
    tab = birch.open_tab("/orders/101")
    expect sign(tab) == "You're not bidding" and tab.is_visible("Your reason: No truck")
    for client in [birch, dale] {
      expect client.open_tab("/orders/101").count(css("main form")) == 0
    }

    expect birch.open_tab("/").texts(css(".strip")) == ["Not bidding"]
    kim.send(Server.standings.award(choice_of(kim, 101, "Harlow")))
    expect birch.open_tab("/past").is_visible("You didn't bid")
  })
}

test "a screen that hasn't heard of a cancellation says why it's too late" {
  button = each("Undo", "Not bidding")
  play(() => {
    Firms { kim, birch, .. } = four_asked()
    say_no(birch, "No truck")
    expect not kim.open_tab("/orders/101").is_visible("Not bidding")
    tab = birch.open_tab("/orders/101")
    kim.send(Server.orders.cancel(101, "The job is off."))
    tab.click(button)
    wait(catch_up)
    expect tab.screen().contains("Bidding has ended, so it's too late to change your answer.")
    expect positions([birch], 101) == [:not_bidding("No truck")]
  })
}
