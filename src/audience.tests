import tasks
import server/scenarios { TestClient, checkpoint, kill, set_peer, start, stored_rows, wait }
import ../share/pricing { Terms, Usd }
import ./bidding
import ./board
import ./cast { Cast, cast, cast_asking }
import ./helpers {
  accepts, add_to, award_to, bid, choice_of, first_question, give_trade, headlines, id_of, ids_of,
  invite, invited, joined, listed_for, mail_from, positions, post_for, post_order, say_no,
  set_enabled, signed_in, take_off_from, undo_no, works,
}
import ./main { play }
import ./not_bidding
import ./orders
import ./people
import ./questions
import ./standings
import ./trades

with scenarios

const news = "A new order is open for bids."

fn reads(client: TestClient, number: Int) -> List<Text> {
  [
    client.post_call(Server.orders.get(number)),
    client.post_call(Server.questions.list(number)),
    client.post_call(Server.bidding.mine(number)),
  ].map(reply => "{reply.status()} {reply.body}")
}

fn writes(client: TestClient, number: Int) -> List<Text> {
  terms = Terms { price: 1_000, delivery_days: 7, credit_days: 30 }
  [
    client.post_call(Server.bidding.offer(number, terms)),
    client.post_call(Server.bidding.offer(number, Terms { ..terms, delivery_days: 99 })),
    client.post_call(Server.questions.ask(number, "Why?")),
    client.post_call(Server.not_bidding.say(number, "x".repeat(501))),
    client.post_call(Server.not_bidding.say(number, "")),
    client.post_call(Server.not_bidding.undo(number)),
  ].map(reply => "{reply.status()} {reply.body}")
}

fn is_hidden_from(client: TestClient, number: Int) -> Bool {
  reads(client, number) == reads(client, 999)
    and writes(client, number) == writes(client, 999)
    and not listed_for(client).has(number)
}

test "an order runs its course among those who are asked, and doesn't exist for the others" {
  play(() => {
    Cast { kim, pat, harlow, birch, coastal, dale } = cast()
    since = checkpoint()
    expect mail_from(() => _ = post_for(kim, ["Harlow", "Birch", "Harlow"], open_for: 1m))
      == ["Birch: {news}", "Harlow: {news}"]
    bid(harlow, 101, 18_000)
    bid(birch, 101, 18_500)
    expect kim.send(Server.standings.of(101)).bidders.map(it => it.cost) == [18_930, 19_430]
    expect positions([harlow, birch], 101) == [:place(1), :place(2)]
    expect is_hidden_from(coastal, 101) and is_hidden_from(dale, 101)

    birch.send(Server.questions.ask(101, "Will spruce do?"))
    kim.send(Server.questions.answer(first_question(kim, 101), "Will spruce do?", "Yes."))
    kim.send(Server.orders.extend(101, Clock.now() + 2m))
    wait(2m + 1s)
    expect is_hidden_from(coastal, 101) and is_hidden_from(dale, 101)
    award_to(kim, 101, "Harlow")
    wait(5s)
    for client in [harlow, birch, kim, pat] {
      expect client.send(Server.board.past()).map(it => it.number) == [101]
    }

    expect is_hidden_from(coastal, 101) and is_hidden_from(dale, 101)
    expect headlines(since, "Harlow").has("You have won.")
    expect headlines(since, "Coastal") == [] and headlines(since, "Dale") == []
  })
}

test "an order isn't posted for nobody, or if anyone who is named can't be asked" {
  (names, refusal): (List<Text>, Text) = each(
    ([], "Tick at least one supplier."),
    (["Harlow", "Pat"], "asked. Pat (pat@example.com) isn't a supplier."),
    (["Harlow", "Mal"], "asked. Mal (mal@example.com) is waiting for approval."),
    (
      ["Birch", "Harlow", "Birch", "admin"],
      "asked. Birch (birch@example.com) is disabled. Admin (admin@example.com) isn't a supplier.",
    ),
  )

  play(() => {
    (Cast { kim, .. }, _) = (cast(), joined("Mal"))
    set_enabled(kim, "Birch", false)
    expect mail_from(() => {
      expect post_for(kim, names) fails e and e.message.ends_with(refusal)
    }) == []

    expect listed_for(kim) == []
  })
}

test "a change of trades doesn't change who is asked" {
  play(() => {
    Cast { kim, harlow, dale, .. } = cast_asking(["Harlow", "Birch"])
    give_trade(kim, "Dale", " lumber ")
    kim.send(Server.trades.remove(id_of(kim, "Harlow"), "Lumber"))
    bid(harlow, 101, 18_000)
    expect is_hidden_from(dale, 101)
  })
}

test "a supplier who is approved later can bid on an order for everyone, but on no other" {
  play(() => {
    (Cast { kim, .. }, mal) = (cast_asking(["Harlow", "Birch"]), joined("Mal"))
    number = post_order(kim)
    kim.send(Server.people.approve(id_of(kim, "Mal")))
    bid(mal, number, 18_000)
    expect listed_for(mal) == [number] and is_hidden_from(mal, 101)
  })
}

test "past orders has the latest thousand that each person can see" {
  set_time_limit(3m)
  play(() => {
    Cast { kim, harlow, dale, .. } = cast_asking(["Harlow", "Birch"])
    kim.send(Server.orders.cancel(101, "The job is off."))
    only_dale = Audience.chosen(ids_of(kim, ["Dale"]))
    for _ in 0..1_000 {
      kim.send(Server.orders.cancel(post_order(kim, audience: only_dale), "The job is off."))
    }

    expect listed_for(harlow) == [101]
    for client in [dale, kim] {
      expect listed_for(client) == List.filled_by(1_000, i => 1_101 - i)
    }
  })
}

// ## Adding and taking off

test "someone who is added is mailed once, reads the answers so far, and can bid" {
  play(() => {
    Cast { kim, pat, harlow, coastal, .. } = cast_asking(["Harlow", "Birch"])
    bid(harlow, 101, 18_000)
    harlow.send(Server.questions.ask(101, "Will spruce do?"))
    kim.send(Server.questions.answer(first_question(kim, 101), "Will spruce do?", "Yes."))
    expect mail_from(() => add_to(pat, 101, ["Coastal", "Birch"])) == ["Coastal: {news}"]
    expect coastal.send(Server.questions.list(101)).answered.map(it => it.answer) == ["Yes."]
    expect coastal.send(Server.orders.get(101)) == harlow.send(Server.orders.get(101))
    bid(coastal, 101, 18_000)
    expect positions([harlow, coastal], 101) == [:place(1), :place(2)]
  })
}

test "nobody is added if anyone can't be, but someone who is already asked makes no difference" {
  play(() => {
    Cast { kim, coastal, .. } = cast_asking(["Harlow", "Birch"])
    for name in ["Birch", "Dale"] { set_enabled(kim, name, false) }
    expect mail_from(() => {
      expect add_to(kim, 101, ["Coastal", "Dale"]) fails e
        and e.message.ends_with("asked. Dale (dale@example.com) is disabled.")
    }) == []

    expect is_hidden_from(coastal, 101)
    expect mail_from(() => add_to(kim, 101, ["Birch", "Coastal"])) == ["Coastal: {news}"]
  })
}

test "someone who has bid or asked a question stays, even once that's set aside or declined" {
  play(() => {
    Cast { kim, harlow, birch, .. } = cast_asking(["Harlow", "Birch"])
    bid(harlow, 101, 18_000)
    birch.send(Server.questions.ask(101, "Will spruce do?"))
    for is_settled in [false, true] {
      if is_settled {
        kim.send(Server.standings.set_aside(choice_of(kim, 101, "Harlow"), "No."))
        kim.send(Server.questions.decline(first_question(kim, 101)))
      }

      expect take_off_from(kim, 101, "Harlow") fails e and e.message.starts_with("Harlow has bid")
      expect take_off_from(kim, 101, "Birch") fails e
        and e.message.starts_with("Birch has asked a question")
    }

    // That has no bearing on another order, which can be left with nobody.
    number = post_for(kim, ["Harlow", "Birch"])
    expect mail_from(() => {
      for name in ["Harlow", "Birch", "Birch"] { take_off_from(kim, number, name) }
    }) == []

    for client in [harlow, birch] {
      expect is_hidden_from(client, number) and listed_for(client) == [101]
    }
  })
}

test "held-up mail is dropped if someone is taken off, so they're mailed once if they're added again" {
  is_added_in_outage = each(false, true)
  play(() => {
    Cast { kim, coastal, .. } = cast_asking(["Harlow", "Birch"])
    since = checkpoint()
    set_peer("smtp", :down)
    add_to(kim, 101, ["Coastal", "Dale"])
    expect listed_for(coastal) == [101]
    take_off_from(kim, 101, "Coastal")
    expect is_hidden_from(coastal, 101)
    if is_added_in_outage { add_to(kim, 101, ["Coastal"]) }
    set_peer("smtp", :ok)
    wait(30m)
    if not is_added_in_outage {
      expect headlines(since, "Coastal") == []
      add_to(kim, 101, ["Coastal"])
      wait(5s)
    }

    expect headlines(since, "Coastal") == [news] and headlines(since, "Dale") == [news]
    bid(coastal, 101, 18_000)
  })
}

test "if someone bids just as they're taken off, one or the other is refused" {
  play(() => {
    Cast { kim, birch, .. } = cast_asking(["Harlow", "Birch"])
    terms = Terms { price: 18_500, delivery_days: 7, credit_days: 30 }
    calls_made = [
      birch.new_call(Server.bidding.offer(101, terms)),
      kim.new_call(Server.audience.take_off(101, id_of(kim, "Birch"))),
    ]

    replies = simulate(only: [], () => tasks.map_index(2, i => calls_made[i].send()))
    kill()
    start([])
    if replies[0].status() < 300 {
      expect replies[1].contains("Birch has bid") and positions([birch], 101) == [:place(1)]
    } else {
      expect replies[0].status() == 404 and replies[1].status() < 300
      expect is_hidden_from(birch, 101) and kim.send(Server.standings.of(101)).bidders == []
    }
  })
}

test "if two purchasers add someone at once, both are asked" {
  play(() => {
    Cast { kim, pat, coastal, dale, .. } = cast_asking(["Harlow", "Birch"])
    calls_made = [
      kim.new_call(Server.audience.add(101, ids_of(kim, ["Coastal"]))),
      pat.new_call(Server.audience.add(101, ids_of(pat, ["Dale"]))),
    ]

    _ = simulate(only: [], () => tasks.map_index(2, i => calls_made[i].send()))
    kill()
    start([])
    expect listed_for(coastal) == [101] and listed_for(dale) == [101]
  })
}

test "nobody is added or taken off from the deadline or a cancellation, or on an order for everyone" {
  play(() => {
    Cast { kim, harlow, dale, .. } = cast_asking(["Harlow", "Birch"], open_for: 1m)
    (canceled, for_everyone) = (post_for(kim, ["Harlow"]), post_order(kim))
    kim.send(Server.orders.cancel(canceled, "The job is off."))
    wait(kim.send(Server.orders.get(101)).deadline - Clock.now())
    for is_restarted in [false, true] {
      if is_restarted {
        kill()
        start([])
      }

      for number in [101, canceled, for_everyone] {
        why = if number == for_everyone { "open to every supplier" } else { "Bidding has ended" }
        expect take_off_from(kim, number, "Harlow") fails e and e.message.contains(why)
        expect add_to(kim, number, ["Dale"]) fails e and e.message.contains(why)
      }

      expect listed_for(harlow).sorted() == [101, 102, 103] and listed_for(dale) == [103]
    }
  })
}

// ## Someone who is still invited

test "someone who is asked while they're invited sees the order once they accept" {
  play(() => {
    Cast { kim, .. } = cast_asking(["Harlow", "Birch"])
    code = invite(kim, "Eve")
    expect post_for(kim, ["Eve"]) == 102
    expect accepts(code)
    eve = signed_in("Eve")
    bid(eve, 102, 18_000)
    expect listed_for(eve) == [102]
  })
}

test "a withdrawn invitation comes off every order, and its address doesn't bring it back" {
  play(() => {
    Cast { kim, harlow, dale, .. } = cast_asking(["Harlow", "Birch"])
    _ = invite(kim, "Eve")
    (open, closed) = (post_for(kim, ["Eve"]), post_for(kim, ["Eve", "Harlow"], open_for: 5s))
    wait(6s)
    old_id = id_of(kim, "Eve")
    kim.send(Server.people.withdraw(old_id))
    expect stored_rows("asked").size == 3
    eve = invited("Eve").0
    expect listed_for(eve) == [] and is_hidden_from(eve, open) and is_hidden_from(dale, open)
    expect listed_for(harlow) == [101, closed]
    expect kim.send(Server.audience.add(open, [old_id])) fails e
      and e.message.ends_with("no longer has an account.")
    add_to(kim, open, ["Dale"])
    bid(dale, open, 18_000)
    kim.send(Server.orders.cancel(open, "The job is off."))
  })
}

// ## Against a plain model

type Who = harlow | birch | coastal

type Step =
  | add(Who)
  | take_off(Who)
  | bid(Who)
  | question(Who)
  | say(Who, has_reason: Bool)
  | undo(Who)
  | switch(Who)
  | extend
  | restart

type Steps = List<Step> where 4 <= it.size <= 14

data Firm {
  is_asked: Bool,
  is_enabled: Bool = true,
  has_bid: Bool = false,
  has_question: Bool = false,
  is_not_bidding: Bool = false,
  reason: Text? = none,
  extensions: Int = 0,  // since they were last asked
}

fn Firm.response(self) -> Response {
  if @is_not_bidding { :not_bidding(@reason) } else if @has_bid { :has_bid } else { :no_bid }
}

const refusals: List<calls.CallErrorKind> = [:invalid, :not_found, :signed_out]

test "whatever happens in an outage, the list, the boards and the mail agree with a plain model" (
  steps: Steps,
) {
  set_time_limit(2m)
  play(() => {
    (Cast { kim, harlow, birch, coastal, .. }, names) = (cast(), ["Harlow", "Birch", "Coastal"])
    var clients = [harlow, birch, coastal]
    var model = [Firm { is_asked: true }, Firm { is_asked: true }, Firm { is_asked: false }]
    since = checkpoint()
    set_peer("smtp", :down)
    _ = post_for(kim, ["Harlow", "Birch"])
    for turn, step in steps {
      match step {
        :add(who) => {
          edit firm = model[Int(who)]
          firm.is_asked = firm.is_asked or firm.is_enabled
          expect works(refusals, () => add_to(kim, 101, [names[Int(who)]])) == firm.is_asked
        }
        :take_off(who) => {
          edit firm = model[Int(who)]
          firm.is_asked = firm.has_bid or firm.has_question
          if not firm.is_asked { firm = Firm { is_asked: false, is_enabled: firm.is_enabled } }
          expect works(refusals, () => take_off_from(kim, 101, names[Int(who)]))
            == not firm.is_asked
        }
        :bid(who) => {
          edit firm = model[Int(who)]
          is_taken = works(refusals, () => bid(clients[Int(who)], 101, 999 - Usd(turn)))
          expect is_taken == (firm.is_asked and firm.is_enabled)
          firm.has_bid = firm.has_bid or is_taken
          if is_taken { firm.is_not_bidding = false }
        }
        :question(who) => {
          edit firm = model[Int(who)]
          is_taken =
            works(refusals, () => clients[Int(who)].send(Server.questions.ask(101, "Why?")))
          expect is_taken == (firm.is_asked and firm.is_enabled)
          firm.has_question = firm.has_question or is_taken
        }
        :say(who, has_reason) => {
          edit firm = model[Int(who)]
          reason: Text? = if has_reason { "Reason {turn}" } else { none }
          is_taken = works(refusals, () => say_no(clients[Int(who)], reason else " "))
          expect is_taken == (firm.is_asked and firm.is_enabled and not firm.has_bid)
          if is_taken {
            firm.is_not_bidding = true
            firm.reason = reason
          }
        }
        :undo(who) => {
          edit firm = model[Int(who)]
          is_taken = works(refusals, () => undo_no(clients[Int(who)]))
          expect is_taken == (firm.is_asked and firm.is_enabled)
          if is_taken { firm.is_not_bidding = false }
        }
        :switch(who) => {
          edit firm = model[Int(who)]
          firm.is_enabled = not firm.is_enabled
          set_enabled(kim, names[Int(who)], firm.is_enabled)
          if firm.is_enabled { clients[Int(who)] = signed_in(names[Int(who)]) }
        }
        :extend => {
          kim.send(Server.orders.extend(101, Clock.now() + 3h + 1m * turn))
          for edit firm in model {
            if firm.is_asked { firm.extensions += 1 }
          }
        }
        :restart => {
          kill()
          start([])
        }
      }

      :chosen(listed) = kim.send(Server.audience.of(101)) else panic("it isn't for everyone")
      for i, firm in model {
        expect listed.filter(it => it.name == names[i]).map(it => it.response)
          == if firm.is_asked { [firm.response()] } else { List<Response>() }
        if firm.is_enabled { expect listed_for(clients[i]).has(101) == firm.is_asked }
      }
    }

    // Mail is dropped if its recipient is disabled when it's tried, which could be at any time.
    set_peer("smtp", :ok)
    wait(30m)
    for i, firm in model {
      mails = headlines(since, names[i]).count(it => it == news)
      extensions = headlines(since, names[i]).count(it => it == "The deadline has been extended.")
      if firm.is_asked and steps.has(:switch(Who.all[i])) {
        expect mails <= 1 and extensions <= firm.extensions
      } else {
        expect mails == if firm.is_asked { 1 } else { 0 }
        expect extensions == firm.extensions
      }
    }

    told = Who.all.filter(who => model[Int(who)].is_asked and model[Int(who)].is_enabled)
    expect mail_from(() => kim.send(Server.orders.cancel(101, "The job is off.")))
      == told.map(who => "{names[Int(who)]}: The order has been canceled.").sorted()
  })
}
