// The journal was saved in a scene, by the build from before suppliers could be chosen. The admin
// had posted order 101 with the relay down, so Harlow's mail about it was still held up.
// A scene numbers its calls, and the journal remembers a few from 300 on, so keep this one shorter.
import test_tabs { css }
import server/scenarios { anonymous, checkpoint, stored_rows, wait }
import ./account
import ./audience
import ./helpers {
  accepts, address_of, bid, headlines, id_of, invite, joined, listed_for, mailed_code, say_no,
  set_enabled, signed_in, take_off_from,
}
import ./main { play }
import ./people
import ./reset

const journal: [u8] = embed "earlier_data.journal"

test "an order that was saved before suppliers could be chosen is for everyone" with scenarios {
  play(files: [("data/state.0", "\n".bytes), ("data/state.1", journal)], () => {
    (since, ada, mal) = (checkpoint(), signed_in("admin"), joined("Mal"))
    wait(1m)
    expect headlines(since, "Harlow") == ["A new order is open for bids."]
    expect ada.send(Server.audience.of(101)) is :everyone([])
    expect take_off_from(ada, 101, "Harlow") fails e and e.message.contains("every supplier")
    ada.send(Server.people.approve(id_of(ada, "Mal")))
    for supplier in [mal, signed_in("Harlow")] {
      expect listed_for(supplier) == [101]
      say_no(supplier)
      bid(supplier, 101, 18_000)
    }
  })
}

// This one was also saved in a scene, by the build from before an invitation's sender was. Lee, an
// admin, had invited Sam as an admin, and had given Birch a trade whose name is U+200B alone.
const people_journal: [u8] = embed "earlier_people.journal"

fn play_with_earlier_people(scene: fn()) {
  play(files: [("data/state.0", "\n".bytes), ("data/state.1", people_journal)], scene)
}

test "an invitation from before its sender was saved outlasts them, unless they've sent it again"
    with scenarios {
  is_sent_again = each(false, true)
  play_with_earlier_people(() => {
    ada = signed_in("admin")
    if is_sent_again { _ = invite(signed_in("Lee"), "Sam", :admin) }

    set_enabled(ada, "Lee", false)
    expect ada.send(Server.people.list()).any(it => it.name == "Sam") == not is_sent_again
    if is_sent_again { return }
    wait(11m)  // Nobody is sent two links within ten minutes.
    since = checkpoint()
    anonymous().send(Server.reset.send_link(address_of("Sam")))
    expect accepts(mailed_code("Sam", since))
    expect signed_in("Sam").send(Server.account.me()).role is :admin
  })
}

test "a trade with no visible name that was saved earlier can be removed"
    with scenarios, test_tabs {
  play_with_earlier_people(() => {
    expect stored_rows("trades").size == 1
    tab = signed_in("admin").open_tab("/people")
    tab.click("Change birch@example.com")
    tab.click("Trades…")
    tab.click(css(".given button"))
    expect tab.is_visible("They have no trade yet.") and stored_rows("trades").is_empty()
  })
}
