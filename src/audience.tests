import server/scenarios { TestClient, checkpoint, wait }
import ../share/pricing { Terms }
import ./account { address_of, joined, signed_in }
import ./bidding { bid, positions }
import ./board
import ./main { play }
import ./notices { headlines, mail_from }
import ./orders { post_order }
import ./people { id_of, invited, set_enabled }
import ./questions { first_question }
import ./standings { choice_of }
import ./trades { Firms, firms, give_trade }

with scenarios

const news = "A new order is open for bids."

pub fn ids_of(staff: TestClient, names: List<Text>) -> List<Text> {
  names.map(name => id_of(staff, name))
}

// Posts an order that asks only those suppliers, and returns its number.
pub fn post_for(purchaser: TestClient, names: List<Text>, open_for: Duration = 2h) -> Int {
  post_order(purchaser, open_for, :chosen(ids_of(purchaser, names)))
}

// Kim's order 101 asks Harlow and Birch, and all the mail so far has been sent.
pub fn lumber_job(open_for: Duration = 2h) -> Firms {
  everyone = firms()
  _ = post_for(everyone.kim, ["Harlow", "Birch"], open_for)
  wait(5s)
  everyone
}

// Returns the numbers on someone's board, and then those in their past orders.
pub fn listed_for(client: TestClient) -> List<Int> {
  shown = client.send(Server.board.current())
  (shown.open + shown.closed + client.send(Server.board.past())).map(it => it.number)
}

fn reads(client: TestClient, number: Int) -> List<Text> {
  [
    client.post_call(Server.orders.get(number)),
    client.post_call(Server.questions.list(number)),
    client.post_call(Server.bidding.mine(number)),
  ].map(reply => "{reply.status()} {reply.body}")
}

fn writes(client: TestClient, number: Int) -> List<Text> {
  terms = Terms { price: 1_000, delivery_days: 7, credit_days: 30 }
  [
    client.post_call(Server.bidding.offer(number, terms)),
    client.post_call(Server.bidding.offer(number, Terms { ..terms, delivery_days: 99 })),
    client.post_call(Server.questions.ask(number, "Why?")),
  ].map(reply => "{reply.status()} {reply.body}")
}

pub fn is_hidden_from(client: TestClient, number: Int) -> Bool {
  reads(client, number) == reads(client, 999)
    and writes(client, number) == writes(client, 999)
    and not listed_for(client).has(number)
}

test "an order runs its course among those who are asked, and doesn't exist for the others" {
  play(() => {
    Firms { kim, pat, harlow, birch, coastal, dale } = firms()
    since = checkpoint()
    expect mail_from(() => _ = post_for(kim, ["Harlow", "Birch", "Harlow"], open_for: 1m))
      == ["Birch: {news}", "Harlow: {news}"]
    bid(harlow, 101, 18_000)
    bid(birch, 101, 18_500)
    expect kim.send(Server.standings.of(101)).bidders.map(it => it.cost) == [18_930, 19_430]
    expect positions([harlow, birch], 101) == [:place(1), :place(2)]
    expect is_hidden_from(coastal, 101) and is_hidden_from(dale, 101)

    birch.send(Server.questions.ask(101, "Will spruce do?"))
    kim.send(Server.questions.answer(first_question(kim, 101), "Will spruce do?", "Yes."))
    kim.send(Server.orders.extend(101, Clock.now() + 2m))
    wait(2m + 1s)
    expect is_hidden_from(coastal, 101) and is_hidden_from(dale, 101)
    kim.send(Server.standings.award(choice_of(kim, 101, "Harlow")))
    wait(5s)
    for client in [harlow, birch, kim, pat] {
      expect client.send(Server.board.past()).map(it => it.number) == [101]
    }

    expect is_hidden_from(coastal, 101) and is_hidden_from(dale, 101)
    expect headlines(since, "Harlow").has("You have won.")
    expect headlines(since, "Coastal") == [] and headlines(since, "Dale") == []
  })
}

test "an order isn't posted for nobody, or if anyone who is named can't be asked" {
  (names, refusal): (List<Text>, Text) = each(
    ([], "Tick at least one supplier."),
    (["Harlow", "Pat"], "asked. Pat (pat@example.com) isn't a supplier."),
    (["Harlow", "Mal"], "asked. Mal (mal@example.com) is waiting for approval."),
    (
      ["Birch", "Harlow", "Birch", "admin"],
      "asked. Birch (birch@example.com) is disabled. Admin (admin@example.com) isn't a supplier.",
    ),
  )

  play(() => {
    (Firms { kim, .. }, _) = (firms(), joined("Mal"))
    set_enabled(kim, "Birch", false)
    expect mail_from(() => {
      expect post_for(kim, names) fails e and e.message.ends_with(refusal)
    }) == []

    expect listed_for(kim) == []
  })
}

test "a change of trades doesn't change who is asked" {
  play(() => {
    Firms { kim, harlow, dale, .. } = lumber_job()
    give_trade(kim, "Dale", " lumber ")
    kim.send(Server.trades.remove(id_of(kim, "Harlow"), "Lumber"))
    bid(harlow, 101, 18_000)
    expect is_hidden_from(dale, 101)
  })
}

test "a supplier who is approved later can bid on an order for everyone, but on no other" {
  play(() => {
    (Firms { kim, .. }, mal) = (lumber_job(), joined("Mal"))
    number = post_order(kim)
    kim.send(Server.people.approve(id_of(kim, "Mal")))
    bid(mal, number, 18_000)
    expect listed_for(mal) == [number] and is_hidden_from(mal, 101)
  })
}

test "past orders has the latest thousand that each person can see" {
  set_time_limit(3m)
  play(() => {
    Firms { kim, harlow, dale, .. } = lumber_job()
    kim.send(Server.orders.cancel(101, "The job is off."))
    only_dale = Audience.chosen(ids_of(kim, ["Dale"]))
    for _ in 0..1_000 {
      kim.send(Server.orders.cancel(post_order(kim, audience: only_dale), "The job is off."))
    }

    expect listed_for(harlow) == [101]
    for client in [dale, kim] {
      expect listed_for(client) == List.filled_by(1_000, i => 1_101 - i)
    }
  })
}
