import tasks
import server/scenarios {
  TestClient, anonymous, checkpoint, kill, set_peer, start, stored_rows, wait,
}
import ./bidding { Position }
import ./cast { Cast, cast, cast_asking, four_suppliers }
import ./helpers {
  add_to, bid, choice_of, headlines, joined, mail_from, positions, post_for, say_no, take_off_from,
  undo_no,
}
import ./main { play }
import ./orders
import ./questions
import ./standings

with scenarios

fn position_of(supplier: TestClient) -> Position { positions([supplier], 101)[0] }

test "saying it again replaces the reason, a blank one is none, and nobody is mailed" {
  play(() => {
    Cast { kim, birch, dale, .. } = cast_asking(four_suppliers)
    other = post_for(kim, ["Birch"])
    expect mail_from(() => {
      for reason in ["No truck", "No driver", "🚚".repeat(500)] {
        say_no(birch, reason)
        expect say_no(birch, "x".repeat(501)) fails e and e.message.contains("500 characters")
        expect position_of(birch) == :not_bidding(some(reason))
      }

      for blank in ["", "   ", "\n\t\u{a0}\u{3000}", " ".repeat(501)] {
        say_no(birch, "No truck")
        say_no(birch, blank)
        expect position_of(birch) == :not_bidding(none)
      }

      // Another supplier's undo, or one on another order, leaves it alone.
      expect position_of(dale) == :no_bid and positions([birch], other) == [:no_bid]
      undo_no(dale)
      undo_no(birch, other)
      expect position_of(birch) == :not_bidding(none)
      for _ in 0..2 {
        undo_no(birch)
        expect position_of(birch) == :no_bid
      }
    }) == []
  })
}

test "someone who isn't bidding gets the same mail as someone who hasn't answered" {
  play(() => {
    (Cast { kim, birch, .. }, since) = (cast(), checkpoint())
    set_peer("smtp", :down)
    _ = post_for(kim, ["Birch", "Dale"])
    say_no(birch)
    set_peer("smtp", :ok)
    wait(30m)
    kim.send(Server.orders.extend(101, Clock.now() + 3h))
    wait(5s)
    kim.send(Server.orders.cancel(101, "The job is off."))
    wait(5s)
    for name in ["Birch", "Dale"] {
      expect headlines(since, name) == [
        "A new order is open for bids.",
        "The deadline has been extended.",
        "The order has been canceled.",
      ]
    }
  })
}

test "a bid that's taken clears it, and a refused one doesn't" {
  play(() => {
    Cast { harlow, birch, .. } = cast_asking(four_suppliers)
    bid(harlow, 101, 18_000)
    say_no(birch, "No truck")
    expect bid(birch, 101, 17_900, days: 22) fails e and e.message.contains("within 21 days")
    expect positions([birch, harlow], 101) == [:not_bidding("No truck"), :place(1)]
    expect mail_from(() => bid(birch, 101, 17_900)) == ["Harlow: You're no longer first."]
    expect positions([birch, harlow], 101) == [:place(1), :place(2)]
    expect stored_rows("not_bidding").is_empty()
  })
}

test "someone who has bid can't say it, even once the bid is set aside" {
  play(() => {
    Cast { kim, harlow, .. } = cast_asking(four_suppliers)
    bid(harlow, 101, 18_000)
    expect say_no(harlow) fails e and e.message.starts_with("You've already bid")
    undo_no(harlow)
    expect position_of(harlow) == :place(1)
    kim.send(Server.standings.set_aside(choice_of(kim, 101, "Harlow"), "No."))
    expect say_no(harlow) fails e and e.message.starts_with("You've already bid")
    expect position_of(harlow) == :set_aside("No.")
  })
}

test "someone who bids and says it at the same moment ends up with the bid" {
  bid_index = each(0, 1)
  play(() => {
    Cast { birch, .. } = cast_asking(four_suppliers)
    _ = simulate(only: [], () => {
      tasks.map_index(2, i => {
        if i == bid_index { return bid(birch, 101, 18_000) }
        say_no(birch) catch e { expect e.message.starts_with("You've already bid") }
      })
    })

    kill()
    start([])
    expect position_of(birch) == :place(1) and stored_rows("not_bidding").is_empty()
  })
}

test "taking someone off clears it, unless they've asked a question and so have to stay" {
  play(() => {
    Cast { kim, birch, coastal, .. } = cast_asking(four_suppliers)
    for supplier in [birch, coastal] { say_no(supplier, "No truck") }
    coastal.send(Server.questions.ask(101, "Would June do?"))
    expect take_off_from(kim, 101, "Coastal") fails e and e.message.contains("asked a question")
    take_off_from(kim, 101, "Birch")
    expect say_no(birch) fails e and e.kind is :not_found
    expect mail_from(() => add_to(kim, 101, ["Birch", "Coastal"]))
      == ["Birch: A new order is open for bids."]
    expect positions([birch, coastal], 101) == [:no_bid, :not_bidding("No truck")]
  })
}

test "someone who says it just as they're taken off starts afresh when they're added again" {
  say_index = each(0, 1)
  play(() => {
    Cast { kim, birch, .. } = cast_asking(four_suppliers)
    _ = simulate(only: [], () => {
      tasks.map_index(2, i => {
        if i != say_index { return take_off_from(kim, 101, "Birch") }
        say_no(birch) catch e { expect e.kind is :not_found }
      })
    })

    add_to(kim, 101, ["Birch"])
    expect position_of(birch) == :no_bid
  })
}

test "saying it and undoing it are refused from the deadline or a cancellation" {
  is_canceled = each(false, true)
  play(() => {
    Cast { kim, birch, dale, .. } = cast_asking(four_suppliers, open_for: 1m)

    // It's on the minute, as the page's are, since a save's time is in whole milliseconds.
    deadline = (Clock.now() + 1m).round_up(1m)
    kim.send(Server.orders.extend(101, deadline))
    wait(deadline - Clock.now() - 1s)
    say_no(birch, "No truck")
    if is_canceled {
      kim.send(Server.orders.cancel(101, "The job is off."))
    } else {
      wait(deadline - Clock.now())
    }

    for supplier in [birch, dale] {
      expect undo_no(supplier) fails e and e.message.starts_with("Bidding has ended")
      expect say_no(supplier) fails e and e.message.starts_with("Bidding has ended")
    }

    expect positions([birch, dale], 101) == [:not_bidding("No truck"), :no_bid]
  })
}

// The call names no supplier, so there's no way to make it for someone else.
test "only a supplier can say it or undo it" {
  play(() => {
    Cast { kim, birch, .. } = cast_asking(four_suppliers)
    say_no(birch)
    for client in [kim, joined("Mal")] {
      expect say_no(client) fails e and e.kind is :forbidden
      expect undo_no(client) fails e and e.kind is :forbidden
    }

    expect say_no(kim) fails e and e.message == "Only suppliers can bid or ask questions."
    expect undo_no(kim) fails e and e.message == "Only suppliers can bid or ask questions."
    expect say_no(anonymous()) fails e and e.kind is :signed_out
    expect stored_rows("not_bidding").size == 1
  })
}
