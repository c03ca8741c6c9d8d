// Each journal was saved in a scene, by an earlier build. A scene numbers its calls, and a journal
// remembers a few from 300 on, so keep these scenes shorter than that.
import test_tabs { css }
import server/scenarios { anonymous, checkpoint, stored_rows, wait }
import ./account
import ./audience
import ./cast { four_suppliers }
import ./helpers {
  accepts, address_of, bid, framing_lumber, headlines, id_of, invite, joined, listed_for,
  mailed_code, roster, say_no, set_enabled, signed_in, take_off_from,
}
import ./main { play }
import ./orders
import ./people
import ./questions
import ./reset
import ./standings

fn play_from(journal: [u8], scene: fn()) {
  play(files: [("data/state.0", "\n".bytes), ("data/state.1", journal)], scene)
}

// This is from before suppliers could be chosen. The admin had posted order 101 with the relay
// down, so Harlow's mail about it was still held up.
const order_journal: [u8] = embed "earlier_data.journal"

test "an order that was saved before suppliers could be chosen is for everyone" with scenarios {
  play_from(order_journal, () => {
    (since, ada, mal) = (checkpoint(), signed_in("admin"), joined("Mal"))
    wait(1m)
    expect headlines(since, "Harlow") == ["A new order is open for bids."]
    expect ada.send(Server.audience.of(101)) is :everyone([])
    expect take_off_from(ada, 101, "Harlow") fails e and e.message.contains("every supplier")
    ada.send(Server.people.approve(id_of(ada, "Mal")))
    for supplier in [mal, signed_in("Harlow")] {
      expect listed_for(supplier) == [101]
      say_no(supplier)
      bid(supplier, 101, 18_000)
    }
  })
}

// This is from before an invitation's sender was saved. Lee, an admin, had invited Sam as an admin,
// and had given Birch a trade whose name is U+200B alone.
const people_journal: [u8] = embed "earlier_people.journal"

test "an invitation from before its sender was saved outlasts them, unless they've sent it again"
    with scenarios {
  is_sent_again = each(false, true)
  play_from(people_journal, () => {
    ada = signed_in("admin")
    if is_sent_again { _ = invite(signed_in("Lee"), "Sam", :admin) }

    set_enabled(ada, "Lee", false)
    expect ada.send(Server.people.list()).any(it => it.name == "Sam") == not is_sent_again
    if is_sent_again { return }
    wait(11m)  // Nobody is sent two links within ten minutes.
    since = checkpoint()
    anonymous().send(Server.reset.send_link(address_of("Sam")))
    expect accepts(mailed_code("Sam", since))
    expect signed_in("Sam").send(Server.account.me()).role is :admin
  })
}

test "a trade with no visible name that was saved earlier can be removed"
    with scenarios, test_tabs {
  play_from(people_journal, () => {
    expect stored_rows("trades").size == 1
    tab = signed_in("admin").open_tab("/people")
    tab.click("Change birch@example.com")
    tab.click("Trades…")
    tab.click(css(".given button"))
    expect tab.is_visible("They have no trade yet.") and stored_rows("trades").is_empty()
  })
}

// This is from when notices.stet also sent the mail. Kim's order 101 asked four suppliers, and
// Harlow had bid. With the relay then down, Birch had asked a question, Dale had said "Not
// bidding", and Kim had extended the deadline by a day.
const outage_journal: [u8] = embed "earlier_outage.journal"

test "an earlier build's order is as it was, and its held-up mail is sent once"
    with scenarios, test_tabs {
  play_from(outage_journal, () => {
    since = checkpoint()
    wait(30m)
    expect headlines(since, "Kim") == ["A supplier has a question."]
    for name in four_suppliers {
      expect headlines(since, name) == ["The deadline has been extended."]
    }

    expect since.outgoing_calls("MAIL").size == 5

    kim = signed_in("Kim")
    order = kim.send(Server.orders.get(101))
    expect order.posting == framing_lumber() and order.purchaser == "Kim" and order.status is :open
    expect "{order.deadline}".starts_with("2027-03-02T11:00:02.077")
    expect kim.send(Server.standings.of(101)).bidders.map(it => (it.place, it.name, it.cost))
      == [(1, "Harlow", 18_930)]
    expect kim.send(Server.questions.list(101)).unanswered.map(it => "{it.asker}: {it.text}")
      == ["Birch: Will spruce do?"]
    expect roster(kim.open_tab("/orders/101/standings")) == [
      "1 of 4 have bid, 1 not bidding",
      "Birch, birch@example.com, No bid",
      "Coastal, coastal@example.com, No bid",
      "Dale, dale@example.com, Not bidding, No truck",
      "Harlow, harlow@example.com, Has bid",
    ]

    people = kim.send(Server.people.list())
    expect not people.any(it => it.is_invited or it.is_disabled)
    expect people.map(it => "{it.name} {it.role.name}")
      == ["Admin admin", "Lee admin", "Kim purchaser"] + four_suppliers.map(it => "{it} supplier")
  })
}
