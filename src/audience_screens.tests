// Choosing suppliers, and seeing who has answered, through the page.
import test_tabs { BrowserTab, css }
import server/scenarios { TestClient, wait }
import ./audience
import ./cast { Cast, cast, cast_asking }
import ./helpers {
  add_to, award_to, bid, choice_of, id_of, invite, listed_for, mail_from, post_order, roster,
  set_enabled, signed_in, take_off_from,
}
import ./main { catch_up, play }
import ./people
import ./standings
import ./trades

with scenarios, test_tabs

// ## Posting

fn fill_in_order(tab: BrowserTab) {
  tab.type("Title", "Framing lumber")
  tab.type("Deliver to", "Alder Street")
  tab.type("Material 1", "Studs")
  tab.type("Quantity 1", "640")
  tab.type("A day of waiting costs", "150")
  tab.type("A day of credit is worth", "4")
  tab.type("Bidding ends", "2027-03-09T12:00")
}

fn offered(tab: BrowserTab) -> List<Text> { tab.texts(css("[role=option] .who")) }
fn ticked(tab: BrowserTab) -> List<Text> { tab.texts(css("[aria-checked=true] .who")) }
fn toggle(tab: BrowserTab, name: Str) { tab.click(css("[role=option] .who", text: name)) }

fn names_asked(purchaser: TestClient, number: Int) -> List<Text> {
  :chosen(asked) = purchaser.send(Server.audience.of(number)) else return ["everyone"]
  asked.map(it => it.name).sorted()
}

test "a purchaser picks a trade and unticks one of it, and only the rest are mailed" {
  play(() => {
    Cast { kim, .. } = cast()
    tab = kim.open_tab("/new-order")
    fill_in_order(tab)
    tab.click("Post the order")
    expect tab.count(css(".field-error")) == 1 and listed_for(kim) == []
    tab.click("Chosen suppliers")
    wait(1s)
    tab.click("Post the order")
    expect tab.is_visible("Tick at least one supplier.") and listed_for(kim) == []
    expect offered(tab) == ["Birch", "Coastal", "Dale", "Harlow"] and ticked(tab) == []

    tab.click("Lumber")
    expect ticked(tab) == ["Birch", "Coastal", "Harlow"]
    toggle(tab, "Coastal")
    expect offered(tab) == ["Birch", "Coastal", "Harlow", "Dale"]
    if each(false, true) { tab.reload() }
    expect ticked(tab) == ["Birch", "Harlow"] and tab.is_visible("2 suppliers ticked")
    expect mail_from(() => tab.click("Post the order"))
      == ["Birch", "Harlow"].map(name => "{name}: A new order is open for bids.")
    expect roster(tab)[0] == "0 of 2 have bid" and tab.count(css("#notices > *")) == 0
  })
}

test "a supplier is found by name or address, and Enter ticks them but never posts the order" {
  play(() => {
    Cast { kim, .. } = cast()
    _ = invite(kim, "yard2", shown_as: "Évans Steel")
    tab = kim.open_tab("/new-order")
    fill_in_order(tab)
    tab.click("Chosen suppliers")
    for (search, found) in [("HAR", "Harlow"), (" steel evans", "Évans Steel"), ("dale@", "Dale")] {
      tab.type("Find a supplier", search)
      expect offered(tab) == [found]
      tab.press("enter")
    }

    tab.type("Find a supplier", "pat")
    tab.press("enter")
    expect offered(tab) == [] and listed_for(kim) == []
    tab.click("Post the order")
    expect names_asked(kim, 101) == ["Dale", "Harlow", "Évans Steel"]
    expect tab.count(css("#notices > *")) == 0
  })
}

test "if someone can't be asked by the time that the order is posted, the form keeps everything" {
  is_withdrawn = each(false, true)
  play(() => {
    Cast { kim, pat, .. } = cast()
    _ = invite(kim, "Eve")
    tab = kim.open_tab("/new-order")
    fill_in_order(tab)
    tab.click("Chosen suppliers")
    for name in ["Harlow", if is_withdrawn { "Eve" } else { "Birch" }] { toggle(tab, name) }
    if is_withdrawn {
      pat.send(Server.people.withdraw(id_of(pat, "Eve")))
    } else {
      set_enabled(pat, "Birch", false)
    }

    expect mail_from(() => tab.click("Post the order")) == [] and listed_for(kim) == []
    (refusal, row) = if is_withdrawn {
      ("Someone whom you chose no longer has an account.", "Someone who no longer has an account")
    } else {
      ("Birch (birch@example.com) is disabled.", "Birch")
    }

    expect tab.has_text(css("form"), refusal) and tab.value("Title") == "Framing lumber"
    expect ticked(tab) == [row, "Harlow"]
    toggle(tab, row)
    tab.click("Post the order")
    expect names_asked(kim, 101) == ["Harlow"]
  })
}

test "a similar order starts with the same choice, less anyone who is disabled" {
  play(() => {
    Cast { kim, .. } = cast_asking(["Harlow", "Birch"])
    set_enabled(kim, "Birch", false)
    tab = kim.open_tab("/orders/101/standings")
    tab.click("More")
    tab.click("Post a similar order")
    expect tab.is_checked("Chosen suppliers") and ticked(tab) == ["Harlow"]
    tab.click("Lumber")
    expect ticked(tab) == ["Coastal", "Harlow"] and tab.is_visible("2 suppliers ticked")
    tab.type("Bidding ends", "2027-03-09T12:00")
    tab.click("Post the order")
    expect names_asked(kim, 102) == ["Coastal", "Harlow"]

    // With nobody left, it mustn't turn into an order for everyone.
    set_enabled(kim, "Harlow", false)
    tab.visit("/new-order?like=101")
    expect tab.is_checked("Chosen suppliers") and tab.is_visible("0 suppliers ticked")
    tab.visit("/new-order?like={post_order(kim)}")
    expect tab.is_checked("Every supplier") and offered(tab) == []
  })
}

test "two hundred suppliers can be picked from on a phone" {
  set_time_limit(3m)
  play(() => {
    ada = signed_in("admin")
    trades = ["Concrete", "Glass", "Lumber", "Paint", "Roofing", "W".repeat(40)]
    for i in 0..200 {
      name: Text = if i == 2 { "W".repeat(63) } else { "Firm{i.zero_pad(3)}" }
      _ = invite(ada, name)
    }

    for i, person in ada.send(Server.people.list()).filter(it => it.role is :supplier) {
      ada.send(Server.trades.give(person.id, trades[i % 6]))
    }

    tab = ada.open_tab("/new-order")
    tab.resize(320, 700)
    fill_in_order(tab)
    tab.click("Chosen suppliers")
    tab.click("Lumber")
    expect tab.is_visible("33 suppliers ticked") and offered(tab).size == 200
    expect offered(tab)[..33] == ticked(tab)
    expect tab.bounding_box(css(".picker")).height < 600.0
    expect not tab.overflows_horizontally(css("html, .picker, [role=listbox], [role=option]"))
    tab.type("Find a supplier", "194")
    toggle(tab, "Firm194")
    tab.click("Post the order")
    expect roster(tab)[0] == "0 of 32 have bid"
    expect not tab.overflows_horizontally(css("html, .audience"))
  })
}

// ## Who has answered

test "the standings list who is asked, with those who haven't bid first, even after the award" {
  play(() => {
    Cast { kim, pat, harlow, coastal, .. } = cast_asking(["Harlow", "Birch"], open_for: 1m)
    bid(harlow, 101, 18_000)
    (office, board) = (kim.open_tab("/orders/101/standings"), coastal.open_tab("/"))
    expect roster(office)[0] == "1 of 2 have bid" and board.is_visible("No orders are open.")
    add_to(pat, 101, ["Coastal", "Birch"])
    wait(catch_up)
    expect board.texts(css(".card h3")) == ["Framing lumber"]
    bid(coastal, 101, 18_000)
    wait(catch_up)
    answered: List<Text> = [
      "2 of 3 have bid",
      "Birch, birch@example.com, No bid",
      "Coastal, coastal@example.com, Has bid",
      "Harlow, harlow@example.com, Has bid",
    ]

    expect roster(office) == answered
    kim.send(Server.standings.set_aside(choice_of(kim, 101, "Coastal"), "No."))
    wait(catch_up)
    expect roster(office) == answered and office.count(css(".audience td button")) == 1

    set_enabled(kim, "Birch", false)
    wait(1m)
    expect roster(office)[1] == "Birch Disabled, birch@example.com, No bid"
    award_to(kim, 101, "Harlow")
    wait(catch_up)
    expect roster(office) == answered and office.count(css(".audience td button")) == 0
    expect not office.is_visible("Add suppliers")
  })
}

test "a purchaser takes someone off, whose open screens then lose the order" {
  play(() => {
    Cast { kim, harlow, birch, .. } = cast_asking(["Harlow", "Birch"])
    (order, board) = (harlow.open_tab("/orders/101"), harlow.open_tab("/"))
    office = kim.open_tab("/orders/101/standings")

    // The screen hasn't heard of this bid yet, so it still has the button.
    bid(birch, 101, 18_500)
    office.click("Take off birch@example.com")
    expect office.has_text(css("body"), "Birch has bid on this order, so they can't be taken off.")
    wait(catch_up)
    expect roster(office)[1..].map(it => Text(it.cut(',').0)) == ["Harlow", "Birch"]
    expect not office.is_visible("Take off birch@example.com")
    office.click("Take off harlow@example.com")
    expect roster(office) == ["1 of 1 have bid", "Birch, birch@example.com, Has bid"]
    wait(catch_up)
    expect board.is_visible("No orders are open.")
    expect order.screen() == harlow.open_tab("/orders/999").screen().replace("999", "101")
    expect not order.title().contains("Framing lumber")

    add_to(kim, 101, ["Harlow"])
    wait(catch_up)
    expect order.is_visible("Framing lumber") and board.is_visible("Framing lumber")
  })
}

test "the standings say if an order is for everyone, or for nobody" {
  play(() => {
    Cast { kim, harlow, .. } = cast_asking(["Harlow", "Birch"])
    for name in ["Harlow", "Birch"] { take_off_from(kim, 101, name) }
    expect roster(kim.open_tab("/orders/101/standings"))
      == ["Nobody is asked, so no supplier sees this order."]
    number = post_order(kim)
    tab = kim.open_tab("/orders/{number}/standings")
    expect roster(tab) == ["Open to every supplier"] and not tab.is_visible("Add suppliers")
    expect harlow.send(Server.audience.of(number)) fails e and e.kind is :forbidden
  })
}

test "two purchasers each add someone from a screen that lists neither, and both are asked" {
  play(() => {
    Cast { kim, pat, .. } = cast_asking(["Harlow", "Birch"])
    tabs = [kim, pat].map(it => it.open_tab("/orders/101/standings"))
    for tab in tabs {
      tab.click("Add suppliers")
      expect offered(tab) == ["Coastal", "Dale"]
    }

    tabs[0].click("Lumber")
    tabs[1].type("Find a supplier", "dale")
    toggle(tabs[1], "Dale")
    expect mail_from(() => {
      for tab in tabs { tab.click("Ask them to bid") }
    }) == ["Coastal", "Dale"].map(name => "{name}: A new order is open for bids.")

    expect names_asked(kim, 101) == ["Birch", "Coastal", "Dale", "Harlow"]
    for tab in tabs {
      expect roster(tab)[0] == "0 of 4 have bid" and tab.count(css("dialog, #notices > *")) == 0
    }
  })
}

test "adding someone is refused if the deadline passes while the dialog is open" {
  play(() => {
    Cast { kim, .. } = cast_asking(["Harlow", "Birch"], open_for: 1m)
    tab = kim.open_tab("/orders/101/standings")
    tab.click("Add suppliers")
    toggle(tab, "Dale")
    wait(1m)
    tab.click("Ask them to bid")
    expect tab.has_text(css("dialog"), "Bidding has ended, so its suppliers can't be changed.")
    expect names_asked(kim, 101) == ["Birch", "Harlow"]
  })
}
