import tasks
import server/scenarios { TestClient, anonymous, kill, move_clock, start, wait }
import ../share/pricing { Days, Price }
import ./account { joined, signed_in }
import ./main { play }
import ./orders { post_order }
import ./people { invited }

with scenarios

// The order from `post_order` adds $150 for each day, and takes off $4 for each day of credit.
pub fn bid(supplier: TestClient, number: Int, price: Price, days: Days = 7, credit: Days = 30) {
  supplier.send(Server.bidding.offer(number, Terms {
    price,
    delivery_days: days,
    credit_days: credit,
  }))
}

pub fn positions(suppliers: [TestClient], number: Int) -> List<Position> {
  suppliers.map(supplier => supplier.send(Server.bidding.mine(number)).position)
}

fn prices(supplier: TestClient, number: Int) -> List<Price> {
  supplier.send(Server.bidding.mine(number)).offers.map(it => it.terms.price)
}

pub fn three_suppliers() -> List<TestClient> { ["Ann", "Bo", "Cy"].map(name => invited(name).0) }

test "places go by adjusted cost, so the cheapest price can come last" {
  play(() => {
    (number, all) = (post_order(signed_in("admin")), three_suppliers())
    expect positions(all, number) == [:no_bid, :no_bid, :no_bid]
    bid(all[0], number, 9_000, days: 14, credit: 0)   // 11,100
    bid(all[1], number, 10_000, days: 7, credit: 30)  // 10,930
    bid(all[2], number, 10_100, days: 7, credit: 60)  // 10,910
    expect positions(all, number) == [:place(3), :place(2), :place(1)]
    bid(all[0], number, 9_500, days: 9, credit: 0)  // 10,850
    expect positions(all, number) == [:place(1), :place(3), :place(2)]
    expect prices(all[0], number) == [9_500, 9_000]
  })
}

test "a tie goes to whoever reached that cost first, even if the clock is set back" {
  play(() => {
    (number, all) = (post_order(signed_in("admin")), three_suppliers())
    bid(all[0], number, 2_000)
    bid(all[2], number, 1_000)
    move_clock(-10m)
    bid(all[1], number, 1_150, days: 6)
    bid(all[0], number, 1_000)
    expect positions(all, number) == [:place(3), :place(2), :place(1)]
  })
}

test "a refused bid says why, and leaves the last one standing" {
  play(() => {
    (number, ann) = (post_order(signed_in("admin")), invited("Ann").0)
    bid(ann, number, 1_000)
    expect bid(ann, number, 1_000) fails e and e.message.contains("needs a lower adjusted cost")
    expect bid(ann, number, 900, days: 8) fails e and e.message.contains("needs a lower")
    expect bid(ann, number, 1, days: 22) fails e and e.message.contains("within 21 days")
    expect bid(ann, number, 1, credit: 61) fails e and e.message.contains("up to 60 days of credit")
    expect prices(ann, number) == [1_000]
  })
}

test "bids on one order have no bearing on another" {
  play(() => {
    (pat, all) = (signed_in("admin"), three_suppliers())
    (first, second) = (post_order(pat), post_order(pat))
    bid(all[0], first, 100)
    bid(all[0], second, 900)
    bid(all[1], second, 500)
    expect positions(all, first) == [:place(1), :no_bid, :no_bid]
    expect positions(all, second) == [:place(2), :place(1), :no_bid]
  })
}

test "only a supplier bids, and only on an order that's open" {
  play(() => {
    (pat, ann, mal) = (signed_in("admin"), invited("Ann").0, joined("Mal"))
    (number, canceled) = (post_order(pat), post_order(pat))
    pat.send(Server.orders.cancel(canceled, "The job is off."))
    expect bid(pat, number, 100) fails e and e.message == "Only suppliers can bid."
    expect bid(mal, number, 100) fails e and e.kind is :forbidden
    expect positions([mal], number) fails e and e.kind is :forbidden
    expect bid(anonymous(), number, 100) fails e and e.kind is :signed_out
    expect bid(ann, 999, 100) fails e and e.kind is :not_found
    expect bid(ann, canceled, 100) fails e and e.message == "This order has been canceled."
    wait(2h - 1s)
    bid(ann, number, 100)
    wait(1s)
    expect bid(ann, number, 99) fails e and e.message.contains("The deadline has passed")
  })
}

test "suppliers who make the same bid at once all get different places" {
  play(() => {
    simulate(only: [], () => {
      (number, all) = (post_order(signed_in("admin")), three_suppliers())
      _ = tasks.map_index(3, i => bid(all[i], number, 1_000))
      expect every place in 1..=3 { positions(all, number).has(:place(place)) }
    })
  })
}

test "of two revisions that a supplier sends at once, the lower one stands" {
  play(() => {
    simulate(only: [], () => {
      (number, ann) = (post_order(signed_in("admin")), invited("Ann").0)
      _ = tasks.map_index(2, i => bid(ann, number, if i == 0 { 900 } else { 950 }) catch _ {})
      expect prices(ann, number) == [900] or prices(ann, number) == [900, 950]
    })
  })
}

test "a bid is saved once, even if the server crashes or its disk fails" {
  play(() => {
    (number, all) = (post_order(signed_in("admin")), three_suppliers())
    same_call = all[1].with_header("idempotency-key", "first-bid")
    _ = simulate(() => bid(same_call, number, 1_000) catch _ {})
    bid(same_call, number, 1_000)
    kill()
    start([])
    bid(all[0], number, 1_000)
    expect prices(all[1], number) == [1_000]
    expect positions(all, number) == [:place(2), :place(1), :no_bid]
  })
}
