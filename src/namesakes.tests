// Names may repeat, so a purchaser tells bidders apart by their email addresses.
import test_tabs { BrowserTab, css, in_row }
import server/scenarios { TestClient, wait }
import ../share/pricing { Usd }
import ./cast { Cast, cast_with_bids }
import ./helpers { bid, bring_to, choice_of, invited, post_order, signed_in }
import ./main { catch_up, play }
import ./order { Status }
import ./standings

with scenarios, test_tabs

test "a purchaser can tell two suppliers of one name apart, and no supplier gets an address" {
  play(() => {
    Cast { kim, harlow, birch, coastal, .. } = cast_with_bids()
    namesake = invited("yard2", shown_as: "Birch").0
    bid(namesake, 101, 17_900)
    rivals = [harlow, birch, coastal, namesake].map(it => it.open_tab("/orders/101"))
    tab = kim.open_tab("/orders/101/standings")
    rows = tab.texts(css(".supplier :is(.plaque, strong, .email)")).chunks(3)
    expect rows.map(it => it.join(" ")) == [
      "1st Birch yard2@example.com",
      "2nd Harlow harlow@example.com",
      "3rd Birch birch@example.com",
      "4th Coastal coastal@example.com",
    ]

    wait(1m + catch_up)
    expect tab.texts(css(".leader :is(.name, .email)"))
      == ["Birch", "yard2@example.com", "$18,830.00"]
    tab.click(css(".standings tr:nth-child(3) button"))
    tab.click("Set aside…")
    expect tab.is_visible("Set aside the bid from Birch (birch@example.com)?")
    tab.click("Go back")
    tab.click("Award the order")
    expect tab.is_visible("Award the order to Birch (yard2@example.com)?")
    tab.click("Award")
    wait(catch_up)
    expect rivals[3].has_text(css(".sign"), "The order is yours")
    for rival in rivals {
      rival.click("Past orders")
      expect not rival.received_text().contains("@example.com")
    }
  })
}

// They all have one name. The first has the lowest price, and the last the lowest adjusted cost.
fn three_namesakes(purchaser: TestClient, mailboxes: [Text]) -> Int {
  number = post_order(purchaser, open_for: 1m)
  for i, mailbox in mailboxes {
    bid(invited(mailbox, shown_as: "Birch").0, number, 9_000 + Usd(i), days: [9, 8, 7][i])
  }

  number
}

// Returns the address that follows each "Birch" in that part of the screen.
fn addresses_in(tab: BrowserTab, part: Str) -> List<Text> {
  afterwards = tab.texts(css(part)).join(" ").split_text("Birch").list()
  afterwards[1..].map(it => Text(it.cut('@').0.replace("(", "").trim()))
}

test "each bidder who is named in the standings, the banner or a dialog has their own address" {
  (status, is_leader_aside) = (each(Status.all), each(false, true))
  play(() => {
    ada = signed_in("admin")
    number = three_namesakes(ada, ["one", "two", "three"])
    var listed: List<Text> = ["three", "two", "one"]
    if is_leader_aside {
      ada.send(Server.standings.set_aside(choice_of(ada, number, "Birch"), "No."))
      listed = ["two", "one", "three"]
    }

    bring_to(ada, number, status, leader: "Birch")

    tab = ada.open_tab("/orders/{number}/standings")
    expect addresses_in(tab, ".standings") == listed
    if status is not :canceled { expect addresses_in(tab, ".leader") == [listed[0], "one"] }
    if status is :open | :closed {
      for mailbox in listed[..2] {
        tab.click(in_row("{mailbox}@example.com", "Change the bid from Birch"))
        tab.click("Set aside…")
        expect addresses_in(tab, "dialog") == [mailbox]
        tab.click("Go back")
      }
    }

    if status is :closed {
      tab.click("Award the order")
      expect addresses_in(tab, "dialog") == [listed[0]]
    }
  })
}

test "a long address is shown whole on a phone" {
  set_time_limit(2m)
  play(() => {
    ada = signed_in("admin")
    number = three_namesakes(ada, ["1", "2", "3"].map(it => "{"w".repeat(63)}{it}"))
    wait(1m)
    tab = ada.open_tab("/orders/{number}/standings")
    tab.resize(320, 700)
    expect tab.count(css(".email")) == 4
    expect not tab.overflows_horizontally(css("html, .leader, .leader p, .supplier, .email"))
    tab.click(css(".standings tr:first-child td button"))
    tab.click("Set aside…")
    expect not tab.overflows_horizontally(css("dialog, dialog h2"))
    tab.click("Go back")
    tab.click("Award the order")
    expect not tab.overflows_horizontally(css("dialog, dialog h2"))
  })
}
