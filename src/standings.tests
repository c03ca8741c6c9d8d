import tasks
import server/scenarios { TestClient, wait }
import ./account { signed_in }
import ./bidding { bid, positions, three_suppliers }
import ./main { play }
import ./orders { post_order, status_of }
import ./people { invited }

with scenarios

// Cy is first at $10,910, Bo second at $10,930, and Ann, whose price is lowest, third at $11,100.
pub fn contest(purchaser: TestClient, open_for: Duration = 2h) -> (Int, List<TestClient>) {
  all = three_suppliers()
  number = post_order(purchaser, open_for)
  bid(all[0], number, 9_000, days: 14, credit: 0)
  bid(all[1], number, 10_400)
  bid(all[2], number, 10_100, credit: 60)
  bid(all[1], number, 10_000)
  (number, all)
}

pub fn choice_of(purchaser: TestClient, number: Int, name: Str) -> Seen<Choice> {
  everyone = purchaser.send(Server.standings.of(number)).bidders
  Seen.of((everyone.first_where(it => it.name == name) else panic("they haven't bid")).choice)
}

test "a purchaser sees every bid in order of place, and a supplier can't" {
  play(() => {
    pat = signed_in("admin")
    (number, all) = contest(pat)
    everyone = pat.send(Server.standings.of(number)).bidders
    expect everyone.map(it => "{it.place else 0} {it.name} {it.cost} {it.steps.size}")
      == ["1 Cy 10910.00 1", "2 Bo 10930.00 2", "3 Ann 11100.00 1"]
    expect all[0].send(Server.standings.of(number)) fails e and e.kind is :forbidden
  })
}

test "an order is awarded after its deadline, to first place, by a purchaser" {
  play(() => {
    pat = signed_in("admin")
    (number, all) = contest(pat)
    to_cy = Server.standings.award(choice_of(pat, number, "Cy"))
    expect pat.send(to_cy) fails e and e.message.contains("until its deadline has passed")
    wait(2h + 1s)
    expect all[2].send(to_cy) fails e and e.kind is :forbidden
    expect pat.send(Server.standings.award(choice_of(pat, number, "Ann"))) fails e
      and e.message.contains("isn't in first place")
    pat.send(to_cy)
    expect status_of(pat, number) is :awarded
    expect positions(all, number) == [:place(3), :place(2), :won]
  })
}

test "nothing changes once an order is awarded" {
  play(() => {
    pat = signed_in("admin")
    (number, _) = contest(pat)
    cy = choice_of(pat, number, "Cy")
    wait(3h)
    pat.send(Server.standings.award(cy))
    for call in [
      Server.standings.award(cy),
      Server.standings.set_aside(cy, "Second thoughts"),
      Server.standings.put_back(cy),
      Server.orders.cancel(number, "Second thoughts"),
    ] {
      expect pat.send(call) fails e and e.message == "This order has already been awarded."
    }
  })
}

test "a bid that's set aside has no place and can't be revised, until it's put back" {
  play(() => {
    pat = signed_in("admin")
    (number, all) = contest(pat)
    cy = choice_of(pat, number, "Cy")
    expect all[1].send(Server.standings.set_aside(cy, "Ha")) fails e and e.kind is :forbidden
    pat.send(Server.standings.set_aside(cy, "No insurance."))
    expect positions(all, number) == [:place(2), :place(1), :set_aside("No insurance.")]
    expect bid(all[2], number, 5_000) fails e and e.message.contains("set your bid aside")
    expect all[2].send(Server.standings.put_back(cy)) fails e and e.kind is :forbidden

    // Bo matches Cy's cost meanwhile, but Cy got there first.
    bid(all[1], number, 9_980)
    pat.send(Server.standings.put_back(cy))
    expect positions(all, number) == [:place(3), :place(2), :place(1)]
  })
}

test "a bid isn't set aside if it has been revised since the purchaser saw it" {
  play(() => {
    pat = signed_in("admin")
    (number, all) = contest(pat)
    seen = choice_of(pat, number, "Ann")
    bid(all[0], number, 9_000)
    expect pat.send(Server.standings.set_aside(seen, "Too slow.")) fails e
      and e.message.contains("revised that bid")
  })
}

test "if one purchaser awards a bid as another sets it aside, just one of them succeeds" {
  play(() => {
    simulate(only: [], () => {
      purchasers = [signed_in("admin"), invited("Pat", :purchaser).0]
      (number, all) = contest(purchasers[0])
      cy = choice_of(purchasers[0], number, "Cy")
      wait(3h)
      presses = [Server.standings.award(cy), Server.standings.set_aside(cy, "No.")]
      replies = tasks.map_index(2, i => purchasers[i].post_call(presses[i]))
      expect replies.count(reply => reply.status() < 300) == 1
      is_awarded = status_of(all[2], number) is :awarded
      expect positions(all, number)[2] == if is_awarded { :won } else { :set_aside("No.") }
    })
  })
}
