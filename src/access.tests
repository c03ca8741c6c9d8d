import calls { Seen }
import test_tabs { BrowserTab, css }
import server/access_test { Customer }
import server/request_search
import server/scenarios { Reply, TestClient, anonymous, wait }
import server/two_worlds
import ../share/pricing { Days, Price, Terms }
import ./account
import ./audience { Audience }
import ./bidding
import ./helpers {
  award_to, bid, choice_of, framing_lumber, id_of, invite, invited, joined, positions, post_order,
  signed_in,
}
import ./main { play }
import ./not_bidding
import ./order { Posting }
import ./orders { NewOrder }
import ./people
import ./questions { QuestionId }
import ./standings { Choice }
import ./trades

// This finds each export by itself, and fails if a supplier can use it to see or change what's
// another's, or can use what's only for purchasers. An order for everyone is meant to be shared.
test "each route keeps users apart" with scenarios {
  set_time_limit(5m)
  access_test.run(play, set_up_users, [
    :shared("/_calls/account/join"),
    :shared("/_calls/reset/*"),
    :shared("/_calls/board/*"),
    :shared("/_calls/orders/get"),
    :shared_input("/_calls/bidding/*", "number"),
    :shared_input("/_calls/not_bidding/*", "number"),
    :shared_input("/_calls/questions/*", "number"),
  ])
}

// The test above lets a `:shared` route send anything. The next ones each play a scene twice,
// changing only a secret, and fail if any route then sends an outsider something different.
test "only purchasers can tell what a supplier's email address is" with scenarios {
  set_time_limit(5m)
  two_worlds.run(play, worlds => {
    (ada, (bo, bo_id)) = (signed_in("admin"), invited("bo"))
    pry(bo, post_order(ada), bo_id)
    _ = worlds.secretly_either(
      owner: ada,
      outsiders: [bo, anonymous()],
      () => ada.post_call(Server.people.invite("Ann", "ann@example.com", :supplier)),
      () => ada.post_call(Server.people.invite("Ann", "amy@example.com", :supplier)),
    )
  })
}

// Has a supplier try "Not bidding", and then what's only for purchasers, with arguments that would
// work for one.
fn pry(supplier: TestClient, number: Int, rival_id: Str) {
  _ = supplier.post_call(Server.not_bidding.say(number, "No truck"))
  _ = supplier.post_call(Server.not_bidding.undo(number))
  seen = Seen.of(Choice { number, supplier_id: rival_id, turn: 2, standing: :running })
  question = QuestionId { number, supplier_id: rival_id, count: 1 }
  for call in [
    Server.standings.award(seen),
    Server.standings.set_aside(seen, "Ha"),
    Server.standings.put_back(seen),
    Server.orders.extend(number, Moment.epoch() + 500_000h),
    Server.orders.cancel(number, "Ha"),
    Server.questions.answer(question, "Who?", "Me"),
    Server.questions.decline(question),
    Server.audience.add(number, [rival_id]),
    Server.audience.take_off(number, rival_id),
    Server.trades.give(rival_id, "Ha"),
    Server.trades.remove(rival_id, "Ha"),
  ] {
    expect supplier.send(call) fails e and e.kind is :forbidden
  }
}

// two_worlds only tries a route that it has seen succeed, and "Not bidding" is refused after a bid.
fn hesitate_and_bid(supplier: TestClient, number: Int) {
  supplier.send(Server.not_bidding.say(number, "No truck"))
  supplier.send(Server.not_bidding.undo(number))
  bid(supplier, number, 9_000)
}

fn post_bid(supplier: TestClient, number: Int, price: Price, days: Days, credit: Days) -> Reply {
  terms = Terms { price, delivery_days: days, credit_days: credit }
  supplier.post_call(Server.bidding.offer(number, terms))
}

test "a supplier can't tell who is ahead of them, or on what terms, even after the award"
    with scenarios {
  set_time_limit(5m)
  is_awarded = each(false, true)
  two_worlds.run(play, worlds => {
    (ada, (ann, _), (bo, bo_id), (cy, _)) =
      (signed_in("admin"), invited("Ann"), invited("Bo"), invited("Cy"))
    number = post_order(ada, open_for: 1h)
    hesitate_and_bid(ann, number)
    _ = worlds.secretly_either(
      owner: ada,
      outsiders: [ann, anonymous()],
      () => post_bid(bo, number, 8_000, 3, 10),
      () => post_bid(cy, number, 5_000, 20, 60),
    )

    ann.send(Server.questions.ask(number, "Is there a crane?"))
    bid(ann, number, 8_900)
    pry(ann, number, bo_id)
    if is_awarded {
      wait(61m)
      winner = ada.send(Server.standings.of(number)).bidders[0].choice
      ada.send(Server.standings.award(Seen.of(winner)))
    }
  })
}

test "a supplier can't tell that anyone behind them has bid or asked a question at all"
    with scenarios {
  set_time_limit(5m)
  two_worlds.run(play, worlds => {
    (ada, (ann, _), (bo, bo_id)) = (signed_in("admin"), invited("Ann"), invited("Bo"))
    number = post_order(ada)
    hesitate_and_bid(ann, number)
    _ = worlds.secretly(owner: bo, outsiders: [ann, anonymous()], () => {
      bo.send(Server.questions.ask(number, "Will spruce do?"))
      bid(bo, number, 9_900)
      post_bid(bo, number, 9_000, 7, 30)
    })

    ann.send(Server.questions.ask(number, "Is there a crane?"))
    bid(ann, number, 8_900)
    pry(ann, number, bo_id)
  })
}

test "a supplier can't tell that a rival isn't bidding, or why" with scenarios {
  set_time_limit(5m)
  is_for_everyone = each(false, true)
  two_worlds.run(play, worlds => {
    (ada, (ann, ann_id), (bo, bo_id)) = (signed_in("admin"), invited("Ann"), invited("Bo"))
    audience: Audience = if is_for_everyone { :everyone } else { :chosen([ann_id, bo_id]) }
    number = post_order(ada, audience: audience)
    _ = worlds.secretly(
      owner: bo,
      outsiders: [ann, anonymous()],
      () => bo.post_call(Server.not_bidding.say(number, "No studs until May")),
    )

    pry(ann, number, bo_id)
    ann.send(Server.questions.ask(number, "Is there a crane?"))
    bid(ann, number, 8_900)
  })
}

test "a supplier can't tell that a rival has been disabled" with scenarios {
  set_time_limit(5m)
  is_closed = each(false, true)

  // After the scene, Ann would be given Bo's own password to sign in with. So she guesses in it.
  two_worlds.run(play, except: ["POST /_calls/account/sign_in"], worlds => {
    (ada, (ann, _), (bo, bo_id)) = (signed_in("admin"), invited("Ann"), invited("Bo"))
    number = post_order(ada, open_for: 1m)
    hesitate_and_bid(ann, number)
    bid(bo, number, 8_000)
    _ = worlds.secretly(
      owner: ada,
      outsiders: [ann, anonymous()],
      () => ada.post_call(Server.people.set_disabled(bo_id, true)),
    )

    expect ann.send(Server.account.sign_in("bo@example.com", "a-wrong-one")) fails _
    ann.send(Server.questions.ask(number, "Is there a crane?"))
    bid(ann, number, 8_900)
    if is_closed { wait(61s) }
    pry(ann, number, bo_id)
  })
}

// The proofs are about what an export returns. This also sees the headers, and the library's
// routes.
test "a supplier who has won or is set aside can't tell who else bid, or how often" with scenarios {
  set_time_limit(5m)
  has_won = each(false, true)
  two_worlds.run(play, worlds => {
    (ada, (ann, _), (bo, bo_id), (cy, _)) =
      (signed_in("admin"), invited("Ann"), invited("Bo"), invited("Cy"))
    number = post_order(ada, open_for: 1m)
    hesitate_and_bid(ann, number)
    _ = worlds.secretly_either(
      owner: ada,
      outsiders: [ann, anonymous()],
      () => post_bid(bo, number, if has_won { 9_500 } else { 8_000 }, 7, 30),
      () => {
        bid(cy, number, 9_900)
        post_bid(cy, number, 9_800, 20, 60)
      },
    )

    ann.send(Server.questions.ask(number, "Is there a crane?"))
    bid(ann, number, 8_900)
    pry(ann, number, bo_id)
    if not has_won {
      ada.send(Server.standings.set_aside(choice_of(ada, number, "Ann"), "No."))
    }

    wait(61s)
    winner = ada.send(Server.standings.of(number)).bidders[0].choice
    ada.send(Server.standings.award(Seen.of(winner)))
    expect positions([ann], number) == [if has_won { :won } else { :set_aside("No.") }]
  })
}

fn post_reply(purchaser: TestClient, posting: Posting, audience: Audience) -> Reply {
  deadline = Moment.epoch() + 502_000h
  purchaser.post_call(Server.orders.post(NewOrder { posting, deadline, audience }))
}

test "a supplier can't tell who else is asked, or whether everyone is" with scenarios {
  set_time_limit(5m)
  is_for_everyone = each(false, true)
  two_worlds.run(play, worlds => {
    (ada, (ann, ann_id), (_, bo_id)) = (signed_in("admin"), invited("Ann"), invited("Bo"))
    wider: Audience = if is_for_everyone { :everyone } else { :chosen([ann_id, bo_id]) }
    _ = worlds.secretly_either(
      owner: ada,
      outsiders: [ann, anonymous()],
      () => post_reply(ada, framing_lumber(), :chosen([ann_id])),
      () => post_reply(ada, framing_lumber(), wider),
    )

    ann.send(Server.not_bidding.say(101, "No driver"))
    ann.send(Server.questions.ask(101, "Is there a crane?"))
    bid(ann, 101, 8_900)
    pry(ann, 101, bo_id)
  })
}

test "a supplier can't tell that there's an order that they aren't asked to, or any trade"
    with scenarios {
  set_time_limit(5m)
  two_worlds.run(play, worlds => {
    (ada, (ann, ann_id), (bo, bo_id)) = (signed_in("admin"), invited("Ann"), invited("Bo"))
    number = post_order(ada)
    _ = worlds.secretly(owner: ada, outsiders: [ann, anonymous()], () => {
      for id in [ann_id, bo_id] { ada.send(Server.trades.give(id, "Lumber")) }
      ada.send(Server.orders.cancel(post_order(ada, audience: :chosen([bo_id])), "It's off."))
      hidden = post_order(ada, audience: :chosen([bo_id]))
      bo.send(Server.questions.ask(hidden, "Will spruce do?"))
      question = QuestionId { number: hidden, supplier_id: bo_id, count: 1 }
      bid(bo, hidden, 9_000)
      ada.post_call(Server.questions.answer(question, "Will spruce do?", "Yes."))
    })

    for tried in number..=number + 2 {
      _ = (post_bid(ann, tried, 8_900, 7, 30), ann.post_call(Server.questions.ask(tried, "Why?")))
      pry(ann, tried, bo_id)
    }
  })
}

// The proofs take whatever a purchaser sends as the purchaser's own words. Each case has the
// presses that open and send one of the forms whose text a supplier reads.
test "a purchaser's form passes on nothing of a rival's that the purchaser didn't type"
    with scenarios, test_tabs {
  presses: List<Text> = each(
    ["Publish the answer"],
    ["Change the bid from Bo", "Set aside…", "Set it aside"],
    ["More", "Cancel the order…", "Cancel the order"],
    ["More", "Post a similar order", "Post the order"],
  )

  play(() => {
    (ada, (rival, _), (bo, _)) = (signed_in("admin"), invited("Harlow"), invited("Bo"))
    number = post_order(ada)
    bid(rival, number, 8_765)
    bid(bo, number, 9_000)
    rival.send(Server.questions.ask(number, "Will spruce do?"))
    invited("Birch").0.send(Server.not_bidding.say(number, "Sold out"))
    office = ada.open_tab("/orders/{number}/standings")
    for i, button in presses {
      if i == presses.size - 1 { fill_blank_fields(office, button) }
      office.click(button)
    }

    shown = bo.open_tab(office.address().replace("/standings", "")).screen()
    expect shown.contains("Typed by hand") or shown.contains("Order 102")
    for secret in ["Harlow", "harlow@", "8,765", "9,695", "spruce", "Sold out"] {
      expect not shown.contains(secret)
    }
  })
}

// Goes back through a form from its button, and leaves alone whatever the page has filled in.
fn fill_blank_fields(tab: BrowserTab, button: Str) {
  // The simulated browser can't tab through a time, which is a copied order's only blank field.
  if tab.is_visible("Bidding ends") { return tab.type("Bidding ends", "2027-03-09T12:00") }
  field = css(":is(input, textarea):focus")
  tab.focus(button)
  for _ in 1..tab.count(css("form:focus-within :is(input, textarea, button)")) {
    tab.press("shift+tab")
    if tab.count(field) == 1 and tab.value(field) == "" { tab.type(field, "Typed by hand") }
  }
}

test "no request breaks a rule" (seed: request_search.Seed) with scenarios {
  set_time_limit(5m)
  request_search.run(play, seed, set_up_users)
}

// List what a lower role may use after `except`, so that a route that's added later is refused too.
const only_for_admins = """
  /_calls/people/* except /_calls/people/list /_calls/people/invite /_calls/people/withdraw
  /_calls/people/set_disabled /_calls/people/approve /_calls/people/waiting_count
  /_calls/people/suppliers
  """

const only_once_approved = """
  /_calls/* except /_calls/account/* /_calls/reset/* /_calls/session /_calls/sign_out
  /_calls/board/time /_calls/live
  """

// This is called for each of two users, on one server. If the test can't make an export work, it
// prints a line to add here, and a release waits for that.
fn set_up_users(name: Str) -> Customer {
  ((user, user_id), signed_out, ada) = (invited(name), joined("old-{name}"), signed_in("admin"))
  expect signed_out.post("/_calls/sign_out", "").status() == 204
  ((clerk, _), (leaver, leaver_id)) =
    (invited("clerk-{name}", :purchaser), invited("left-{name}", :purchaser))
  _ = joined("risen-{name}")
  ada.send(Server.people.set_role(id_of(ada, "risen-{name}"), :supplier))
  (_, buyer_id) = invited("buyer-{name}", :admin)
  ada.send(Server.people.set_role(buyer_id, :purchaser))
  ada.send(Server.people.set_role(buyer_id, :admin))
  newcomer = joined("new-{name}")
  for trade in ["Lumber", "Nails for {name}"] { clerk.send(Server.trades.give(user_id, trade)) }
  clerk.send(Server.trades.remove(user_id, "Lumber"))
  (awarded, still_open) = (post_order(clerk, open_for: 5s), post_order(clerk))
  for number in [awarded, still_open] { bid(user, number, 1_000) }
  chosen = post_order(clerk, audience: :chosen([user_id]))
  clerk.send(Server.audience.take_off(chosen, user_id))
  clerk.send(Server.audience.add(chosen, [user_id]))
  user.send(Server.not_bidding.say(chosen, "No truck at {name}'s."))
  user.send(Server.not_bidding.undo(chosen))
  user.send(Server.not_bidding.say(chosen, "No driver at {name}'s."))
  _ = invite(clerk, "gone-{name}")
  gone_id = id_of(clerk, "gone-{name}")
  clerk.send(Server.audience.add(chosen, [gone_id]))
  user.send(Server.questions.ask(still_open, "Is {name} big enough?"))
  for _ in 0..2 {
    user.send(Server.questions.ask(still_open, "And {name}'s truck?"))
  }

  question = QuestionId { number: still_open, supplier_id: user_id, count: 2 }
  clerk.send(Server.questions.answer(question, "Any truck?", "Yes."))
  clerk.send(Server.questions.decline(QuestionId { ..question, count: 3 }))
  clerk.send(Server.standings.set_aside(choice_of(clerk, still_open, name), "A typing mistake."))
  clerk.send(Server.standings.put_back(choice_of(clerk, still_open, name)))
  wait(6s)
  award_to(clerk, awarded, name)
  clerk.send(Server.people.withdraw(gone_id))
  Customer {
    people: [user],
    staff: [copy ada, copy clerk],  // They may see every user's data.
    staff_only: [
      "/_calls/audience/*",
      "/_calls/people/*",
      "/_calls/standings/*",
      "/_calls/trades/*",
      "/_calls/questions/* except /_calls/questions/list /_calls/questions/ask",
      "/_calls/orders/* except /_calls/orders/get",
    ],
    refused: [
      (signed_out, "/_calls/account/me"),
      (clerk, only_for_admins),
      (newcomer, only_once_approved),
    ],
    leavers: [(leaver, ada.new_call(Server.people.set_disabled(leaver_id, true)))],
  }
}
