import test_tabs { css }
import server/scenarios { TestClient, checkpoint, set_peer, wait }
import ../share/pricing { Usd }
import ./bidding { Position }
import ./cast { Cast, cast_asking, cast_with_outsiders, contest, four_suppliers, three_suppliers }
import ./helpers {
  add_to, address_of, award_to, bid, choice_of, first_question, headlines, invite, invited, joined,
  mail_from, positions, post_order, say_no, set_enabled, signed_in, status_of, take_off_from,
}
import ./main { play }
import ./order { Status }
import ./orders
import ./people
import ./questions
import ./standings

with scenarios

test "suppliers who can sign in and bid are mailed a link to a new order" {
  play(() => {
    (ada, _, _) = (signed_in("admin"), invited("Ann"), joined("Mal"))
    ada.send(Server.people.set_disabled(invited("Bo").1, true))
    _ = invite(ada, "Cy")
    wait(5s)
    since = checkpoint()
    expect mail_from(() => _ = post_order(ada)) == ["Ann: A new order is open for bids."]
    expect since.outgoing_calls("MAIL ann@example.com")[0].body.lines()[2..]
      == ["Order 101: Framing lumber", "https://app.example/orders/101"]
  })
}

test "only a supplier who loses first place is mailed about a bid" {
  play(() => {
    (all, number) = (three_suppliers(), post_order(signed_in("admin")))
    expect mail_from(() => bid(all[0], number, 1_000)).is_empty()
    expect mail_from(() => bid(all[0], number, 900)).is_empty()
    expect mail_from(() => bid(all[1], number, 900)).is_empty()
    expect mail_from(() => bid(all[2], number, 899)) == ["Ann: You're no longer first."]
  })
}

test "bidders are mailed what the purchaser decides" {
  play(() => {
    ada = signed_in("admin")
    (number, _) = contest(ada)
    cy = choice_of(ada, number, "Cy")
    expect mail_from(() => ada.send(Server.standings.set_aside(cy, "No.")))
      == ["Cy: Your bid has been set aside."]
    expect mail_from(() => ada.send(Server.standings.put_back(choice_of(ada, number, "Cy"))))
      == ["Bo: You're no longer first.", "Cy: Your bid is back in the ranking."]
    expect mail_from(() => ada.send(Server.standings.put_back(cy))).is_empty()
    expect mail_from(() => ada.send(Server.orders.extend(number, Clock.now() + 3h)))
      == ["Ann", "Bo", "Cy"].map(name => "{name}: The deadline has been extended.")
    expect mail_from(() => wait(3h)) == ["Admin: Bidding has closed."]
    expect mail_from(() => ada.send(Server.standings.award(cy))) == [
      "Ann: The order went to another supplier.",
      "Bo: The order went to another supplier.",
      "Cy: You have won.",
    ]
  })
}

test "a question, its answer and a cancellation reach those who are involved" {
  play(() => {
    (all, ada) = (three_suppliers(), signed_in("admin"))
    number = post_order(ada)
    bid(all[0], number, 1_000)
    expect mail_from(() => all[1].send(Server.questions.ask(number, "Why?")))
      == ["Admin: A supplier has a question."]
    answering = Server.questions.answer(first_question(ada, number), "Why?", "Because.")
    expect mail_from(() => ada.send(answering))
      == ["Ann", "Bo"].map(name => "{name}: The purchaser has answered a question.")
    expect mail_from(() => ada.send(Server.orders.cancel(number, "The job is off.")))
      == ["Ann", "Bo", "Cy"].map(name => "{name}: The order has been canceled.")
  })
}

test "a bidder who is set aside hears of an answer and the award, and a mere asker just the answer"
    with test_tabs {
  play(() => {
    Cast { kim, harlow, birch, coastal, .. } = cast_asking(four_suppliers, open_for: 1m)
    bid(harlow, 101, 18_000)
    bid(birch, 101, 1_800)
    kim.send(Server.standings.set_aside(choice_of(kim, 101, "Birch"), "A typing mistake."))
    expect birch.open_tab("/").texts(css(".strip")) == ["Your bid was set aside"]
    say_no(coastal)
    coastal.send(Server.questions.ask(101, "Would June do?"))
    answering = Server.questions.answer(first_question(kim, 101), "Would June do?", "No.")
    expect mail_from(() => kim.send(answering))
      == ["Birch", "Coastal", "Harlow"].map(it => "{it}: The purchaser has answered a question.")
    wait(1m)
    expect mail_from(() => award_to(kim, 101, "Harlow"))
      == ["Birch: The order went to another supplier.", "Harlow: You have won."]
    expect birch.open_tab("/past").texts(css("tbody td:last-child")) == ["Your bid was set aside"]
  })
}

// ## Extending and canceling

const extended = "The deadline has been extended."
const canceled = "The order has been canceled."

fn extend_by_four_days(purchaser: TestClient) {
  deadline = purchaser.send(Server.orders.get(101)).deadline
  purchaser.send(Server.orders.extend(101, deadline + 96h))
}

test "each supplier who is asked is mailed an extension and a cancellation, whatever their answer" {
  is_for_everyone = each(false, true)
  play(() => {
    Cast { kim, birch, .. } = cast_with_outsiders(is_for_everyone)
    say_no(birch, "Can't price it by Monday")
    set_enabled(kim, "Dale", false)
    told = ["Birch", "Coastal", "Eve", "Harlow"].filter(name => is_for_everyone or name != "Eve")
    expect mail_from(() => extend_by_four_days(kim)) == told.map(name => "{name}: {extended}")
    expect positions([birch], 101) == [:not_bidding("Can't price it by Monday")]
    expect mail_from(() => kim.send(Server.orders.cancel(101, "The job is off.")))
      == told.map(name => "{name}: {canceled}")
  })
}

test "that mail is the same whoever else is asked or has bid, and whether or not everyone is" {
  var worlds = List<List<Text>>()
  for is_for_everyone in [false, true] {
    play(() => {
      Cast { kim, dale, .. } = cast_with_outsiders(is_for_everyone)
      if is_for_everyone { bid(dale, 101, 17_000) }
      since = checkpoint()
      extend_by_four_days(kim)
      wait(5s)
      kim.send(Server.orders.cancel(101, "The job is off."))
      wait(5s)

      // Each mail's id is a hash, which differs from one server to the next.
      sent = since.outgoing_calls("MAIL {address_of("Birch")}")
      worlds.push(sent.map(it => it.text.replace(it.header("message-id"), "")))
    })
  }

  expect worlds[0].size == 2 and worlds[0] == worlds[1]
}

test "from the deadline on, a cancellation is only mailed to the bidders" {
  (is_for_everyone, late_by) = (each(false, true), each(-1s, 0s, 1m))
  play(() => {
    Cast { kim, birch, .. } = cast_with_outsiders(is_for_everyone)
    say_no(birch)
    wait(kim.send(Server.orders.get(101)).deadline + late_by - Clock.now())
    since = checkpoint()
    kim.send(Server.orders.cancel(101, "The job is off."))
    wait(5s)
    expect headlines(since, "Harlow") == [canceled]
    for name in ["Birch", "Coastal", "Dale"] {
      expect headlines(since, name).count(it => it == canceled) == if late_by < 0s { 1 } else { 0 }
    }

    expect headlines(since, "Eve").has(canceled) == (is_for_everyone and late_by < 0s)
  })
}

test "a held-up extension isn't sent to someone who is taken off, even if they're added again" {
  play(() => {
    Cast { kim, .. } = cast_with_outsiders()
    since = checkpoint()
    set_peer("smtp", :down)
    extend_by_four_days(kim)
    for name in ["Coastal", "Dale"] { take_off_from(kim, 101, name) }
    add_to(kim, 101, ["Dale"])
    set_peer("smtp", :ok)
    wait(30m)
    expect headlines(since, "Birch") == [extended] and headlines(since, "Harlow") == [extended]
    expect headlines(since, "Coastal") == []
    expect headlines(since, "Dale") == ["A new order is open for bids."]
  })
}

// ## When the relay has been down

test "a supplier whose bid has been put back isn't then told that it's set aside" {
  play(() => {
    ada = signed_in("admin")
    (number, _) = contest(ada)
    wait(5s)
    set_peer("smtp", :down)
    ada.send(Server.standings.set_aside(choice_of(ada, number, "Cy"), "No."))
    wait(3m)
    since = checkpoint()
    ada.send(Server.standings.put_back(choice_of(ada, number, "Cy")))
    set_peer("smtp", :ok)
    wait(30m)
    expect headlines(since, "Cy") == ["Your bid is back in the ranking."]
  })
}

type Who = ann | bo | cy
type Step = take_lead(Who) | set_aside(Who) | put_back(Who) | extend | close | cancel
type Steps = List<Step> where 2 <= it.size <= 8

test "whatever happens in an outage, the mail that follows agrees with each supplier's screen" (
  steps: Steps,
) {
  set_time_limit(2m)
  play(() => {
    (ada, names) = (signed_in("admin"), ["Ann", "Bo", "Cy"])
    all = three_suppliers()
    set_peer("smtp", :down)
    number = post_order(ada)
    for supplier in all { bid(supplier, number, 1_000) }
    var seen: List<List<Position>> = [positions(all, number)]
    for i, step in steps {
      // A step is refused if the order has ended, and so is revising a bid that's set aside.
      _ = match step {
        :take_lead(who) => bid(all[Int(who)], number, 999 - Usd(i))
        :set_aside(who) =>
          ada.send(Server.standings.set_aside(choice_of(ada, number, names[Int(who)]), "No."))
        :put_back(who) =>
          ada.send(Server.standings.put_back(choice_of(ada, number, names[Int(who)])))
        :extend => ada.send(Server.orders.extend(number, Clock.now() + 3h + 1m * i))
        :close => wait(4h)
        :cancel => ada.send(Server.orders.cancel(number, "The job is off."))
      } catch _ {
        expect status_of(ada, number) is not :open
          or (step is :take_lead(who) and seen[i][Int(who)] is :set_aside(_))
      }

      seen.push(positions(all, number))
    }

    since = checkpoint()
    set_peer("smtp", :ok)
    wait(30m)
    status = status_of(ada, number)
    for i, position in positions(all, number) {
      told = headlines(since, names[i])
      for headline in told { expect is_true(headline, status, position) }

      // Nor is news that still matters dropped.
      expect told.has("A new order is open for bids.") == (status is :open)
      expect told.has("The order has been canceled.") == (status is :canceled)
      expect told.has("The deadline has been extended.") == (status is :open and steps.has(:extend))
      expect told.has("Your bid has been set aside.") == (position is :set_aside(_))
      if position is :place(place) and status is not :canceled {
        expect told.has("Your bid is back in the ranking.")
          == seen.any(it => it[i] is :set_aside(_))
        was_passed = any at in 1..seen.size {
          seen[at - 1][i] == :place(1) and seen[at][i] == :place(2)
        }

        expect told.has("You're no longer first.") == (was_passed and place > 1)
      }
    }
  })
}

table is_true(headline: Str, status: Status, position: Position) -> Bool {
  "A new order is open for bids."    | :open            | _             => true
  "The deadline has been extended."  | :open            | _             => true
  "The order has been canceled."     | :canceled        | _             => true
  "You're no longer first."          | :open or :closed | :place(2..=3) => true
  "Your bid has been set aside."     | _                | :set_aside(_) => true
  "Your bid is back in the ranking." | :open or :closed | :place(_)     => true
  _                                  | _                | _             => false
}
