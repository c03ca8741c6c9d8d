// The journal was saved in a scene, by the build from before suppliers could be chosen. The admin
// had posted order 101 with the relay down, so Harlow's mail about it was still held up.
// A scene numbers its calls, and the journal remembers a few from 300 on, so keep this one shorter.
import server/scenarios { checkpoint, wait }
import ./account { joined, signed_in }
import ./audience { listed_for, take_off_from }
import ./bidding { bid }
import ./main { play }
import ./not_bidding { say_no }
import ./notices { headlines }
import ./people { id_of }

const journal: [u8] = embed "earlier_data.journal"

test "an order that was saved before suppliers could be chosen is for everyone" with scenarios {
  play(files: [("data/state.0", "\n".bytes), ("data/state.1", journal)], () => {
    (since, pat, mal) = (checkpoint(), signed_in("admin"), joined("Mal"))
    wait(1m)
    expect headlines(since, "Harlow") == ["A new order is open for bids."]
    expect pat.send(Server.audience.of(101)) is :everyone([])
    expect take_off_from(pat, 101, "Harlow") fails e and e.message.contains("every supplier")
    pat.send(Server.people.approve(id_of(pat, "Mal")))
    for supplier in [mal, signed_in("Harlow")] {
      expect listed_for(supplier) == [101]
      say_no(supplier)
      bid(supplier, 101, 18_000)
    }
  })
}
