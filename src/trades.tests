import tasks
import test_tabs { BrowserTab, css }
import server/scenarios { TestClient, stored_rows, wait }
import ./cast { Cast, cast }
import ./helpers { give_trade, id_of, invite, invited, joined, set_enabled, signed_in }
import ./main { catch_up, play }
import ./people

with scenarios

fn trades_of(staff: TestClient, name: Str) -> List<Text> {
  staff.send(Server.people.list()).filter(it => it.name == name).flat_map(it => it.trades)
}

test "names that differ only in case or outer spaces are one trade" {
  (first, second) = each(("Lumber", " lumber "), ("Éclairage", "\u{a0}E\u{301}CLAIRAGE\t"))
  play(() => {
    (ada, _, _) = (signed_in("admin"), invited("Ann"), invited("Bo"))
    give_trade(ada, "Ann", " {first} ")
    for name in ["Ann", "Bo"] { give_trade(ada, name, second) }
    expect trades_of(ada, "Ann") == [first] and trades_of(ada, "Bo") == [first]
    for _ in 0..2 { ada.send(Server.trades.remove(id_of(ada, "Ann"), second)) }
    expect trades_of(ada, "Ann") == [] and trades_of(ada, "Bo") == [first]
  })
}

test "a trade's name has 1 to 40 characters, and only a supplier has one" {
  play(() => {
    (Cast { kim, .. }, _) = (cast(), joined("Mal"))
    for trade in ["", " \u{a0}", "x".repeat(41)] {
      expect give_trade(kim, "Dale", trade) fails e
        and e.message == "Enter a trade of 1 to 40 characters."
    }

    for id in [id_of(kim, "Pat"), id_of(kim, "Mal"), "nobody"] {
      expect kim.send(Server.trades.give(id, "Lumber")) fails e
        and e.message == "Only a supplier can have a trade."
    }

    set_enabled(kim, "Dale", false)
    for trade in ["x", " {"🪵".repeat(40)} "] { give_trade(kim, "Dale", trade) }
    expect trades_of(kim, "Dale") == ["Concrete", "x", "🪵".repeat(40)]
    expect trades_of(kim, "Pat") == [] and trades_of(kim, "Mal") == []
  })
}

test "a trade's name has to be visible" {
  play(() => {
    (kim, _) = (invited("Kim", :purchaser).0, invited("Birch"))
    for trade in ["\u{200b}", "\u{200b} \u{2060}\u{feff}"] {
      expect give_trade(kim, "Birch", trade) fails e
        and e.message == "Enter a trade of 1 to 40 characters."
    }

    expect stored_rows("trades").is_empty()
    for trade in ["Béton", "木材"] { give_trade(kim, "Birch", trade) }
    expect trades_of(kim, "Birch") == ["Béton", "木材"]
  })
}

test "an eleventh trade is refused, even if two purchasers each add a tenth at once" {
  play(() => {
    (purchasers, (_, id)) = ([signed_in("admin"), invited("Kim", :purchaser).0], invited("Ann"))
    for i in 0..9 { give_trade(purchasers[0], "Ann", "Trade {i}") }
    replies = simulate(
      only: [],
      () => tasks.map_index(2, i => purchasers[i].post_call(Server.trades.give(id, "Tenth {i}"))),
    )

    expect replies.count(it => it.status() < 300) == 1
    expect replies.count(it => it.contains("A supplier can have up to 10 trades.")) == 1
    give_trade(purchasers[0], "Ann", "TRADE 0")
    expect trades_of(purchasers[0], "Ann").size == 10
  })
}

test "a supplier can't read or change anyone's trades, even their own" {
  play(() => {
    Cast { kim, harlow, .. } = cast()
    expect harlow.send(Server.people.list()) fails e and e.kind is :forbidden
    for id in [id_of(kim, "Harlow"), id_of(kim, "Birch")] {
      for call in [Server.trades.give(id, "Paint"), Server.trades.remove(id, "Lumber")] {
        expect harlow.send(call) fails e and e.kind is :forbidden
      }
    }
  })
}

test "a withdrawn invitation takes its trades with it" {
  play(() => {
    (ada, _) = (signed_in("admin"), invited("Ann"))
    _ = invite(ada, "Eve")
    give_trade(ada, "Ann", "Paint")
    for trade in ["paint", "LUMBER"] { give_trade(ada, "Eve", trade) }
    ada.send(Server.people.withdraw(id_of(ada, "Eve")))
    expect stored_rows("trades").size == 1
    give_trade(ada, "Ann", "Lumber")
    expect trades_of(ada, "Ann") == ["Lumber", "Paint"]
  })
}

// ## Through the page

fn listed(tab: BrowserTab) -> List<Text> {
  tab.texts(css("tbody :is(small, .trades)")).chunks(2).map(it => "{it[0].cut('@').0}: {it[1]}")
}

test "a purchaser gives a trade that's suggested or typed, and removes one" with test_tabs {
  play(() => {
    Cast { kim, .. } = cast()
    tab = kim.open_tab("/people")
    tab.click("Change dale@example.com")
    tab.click("Trades…")
    tab.type("Add a trade", "r")
    expect tab.texts(css("[role=option]")) == ["Lumber", "Roofing"]
    tab.click(css("[role=option]", text: "Roofing"))
    for trade in [" lumber ", "Doors, windows", "x".repeat(41)] {
      wait(1s)
      tab.type("Add a trade", trade)
      tab.click("Add")
    }

    expect tab.is_visible("Enter a trade of 1 to 40 characters.")
    expect tab.value("Add a trade") == "x".repeat(41)
    tab.click("Remove Concrete")
    expect tab.texts(css(".given li")) == ["Doors, windows", "Lumber", "Roofing"]
    tab.click("Close")
    expect tab.texts(css(".trade-filter option"))
      == ["Any trade", "Doors, windows", "Lumber", "Roofing"]
    tab.type("Trade", "Doors, windows")
    expect listed(tab) == ["dale: Doors, windows, Lumber, Roofing"]
  })
}

test "People can be filtered by a trade, and follows another purchaser's changes" with test_tabs {
  play(() => {
    Cast { kim, pat, .. } = cast()
    give_trade(kim, "Dale", " lumber ")
    tab = kim.open_tab("/people")
    expect tab.texts(css(".trade-filter option")) == ["Any trade", "Concrete", "Lumber", "Roofing"]
    tab.type("Trade", "Lumber")
    expect listed(tab)
      == ["birch: Lumber", "coastal: Lumber, Roofing", "dale: Concrete, Lumber", "harlow: Lumber"]
    tab.type("Trade", "Roofing")
    expect listed(tab) == ["coastal: Lumber, Roofing"]
    pat.send(Server.trades.remove(id_of(pat, "Coastal"), "Roofing"))
    wait(catch_up + 2s)
    expect listed(tab) == [] and tab.value("Trade") == "Roofing"
    tab.type("Trade", "Any trade")
    expect listed(tab).size == 7
  })
}
