// These tests break each rule in `State.rules` on purpose. The mutations never do, so nothing else
// would notice if a rule were weakened or removed.
import ../share/pricing { Days, Price, Terms, Usd }
import ./bid { Standing }
import ./helpers { framing_lumber }
import ./order { Status }
import ./question { Message, Outcome }

const deadline = Moment.epoch() + 2h
const in_time = deadline - 1ms

fn lumber_order(status: Status) -> Order {
  Order { posting: framing_lumber(), posted_by: "pat", posted_at: Moment.epoch(), deadline, status }
}

// The State has just order 1.
fn with_order(status: Status) -> State {
  var sample = State {}
  sample.orders.insert(1, lumber_order(status))
  sample
}

// Pat is a purchaser, Mal is waiting to be approved, and anyone else is a supplier.
table role_of(user_id: Str) -> Role {
  "pat" => :purchaser
  "mal" => :waiting
  else  => :supplier
}

// Returns whether the rules let `user_id` make this edit to `before`.
fn allows(before: State, user_id: Str, now: Moment, make_edit: fn(edit State)) -> Bool {
  var after = copy before, tx = saved_state.fake_tx(user_id, now, role_of(user_id).rank())
  make_edit(edit after)
  saved_state.run_rules(before, after, edit tx)
  tx.broken_rule is none
}

fn allows_order(was: Status, user_id: Str, now: Moment, next: Order) -> Bool {
  allows(with_order(was), user_id, now, db => db.orders.put(1, next))
}

// ## Orders

test "only a purchaser can post or change an order" {
  user_id = each("pat", "ann", "mal")
  expect allows(State {}, user_id, in_time, db => db.orders.put(1, lumber_order(:open)))
    == (user_id == "pat")
  expect allows_order(:open, user_id, in_time, lumber_order(:canceled)) == (user_id == "pat")
}

test "an order's materials, rates and limits never change" {
  var edited = lumber_order(:open)
  edited.posting.formula.waiting_rate = 151
  expect not allows_order(:open, "pat", in_time, edited)
  expect not allows(with_order(:open), "pat", in_time, db => db.orders.remove(1))
}

test "an order names the purchaser who posted it" {
  forged = Order { ..lumber_order(:open), posted_by: "ann" }
  expect not allows(State {}, "pat", in_time, db => db.orders.put(1, forged))
  expect not allows_order(:open, "pat", in_time, forged)
}

test "a deadline only moves later, and only before it has passed" {
  later = Order { ..lumber_order(:open), deadline: deadline + 1h }
  expect allows_order(:open, "pat", in_time, later)
  expect not allows_order(:open, "pat", deadline, later)
  expect not allows_order(:open, "pat", Moment.epoch(), Order { ..later, deadline: in_time })
  expect not allows(State {}, "pat", deadline, db => db.orders.put(1, lumber_order(:open)))
}

test "an order closes at its deadline, is awarded only after that, and is decided once" {
  expect allows_order(:open, "", deadline, lumber_order(:closed))
  expect not allows_order(:open, "pat", in_time, lumber_order(each(:closed, :awarded)))
  expect not allows_order(:closed, "pat", deadline, lumber_order(:open))
  expect not allows_order(:canceled, "pat", deadline, lumber_order(each(:open, :closed, :awarded)))
  expect not allows_order(:awarded, "pat", deadline, lumber_order(:canceled))
  expect not allows(State {}, "pat", in_time, db => db.orders.put(1, lumber_order(:closed)))
}

// ## Bids

// Saves a bid with none of the mutation's checks.
fn force_bid(edit db: State, supplier_id: Str, price: Price, days: Days = 7, credit: Days = 30) {
  (terms, turn) = (Terms { price, delivery_days: days, credit_days: credit }, db.offers.size() + 1)
  db.bids.put((1, supplier_id), Private(supplier_id, Bid { terms, at: in_time, turn }))
  db.offers.put((1, supplier_id, turn), Private(supplier_id, Offer { terms, at: in_time }))
}

// Ann has bid $1,000, and then Bo has matched her.
fn with_bids(status: Status = :open) -> State {
  var sample = with_order(status)
  force_bid(edit sample, "ann", 1_000)
  force_bid(edit sample, "bo", 1_000)
  sample
}

test "only a supplier can bid, and only in their own name" {
  expect allows(with_bids(), "cy", in_time, db => force_bid(edit db, "cy", 900))
  expect not allows(with_bids(), each("bo", "pat"), in_time, db => force_bid(edit db, "ann", 900))
  expect not allows(with_bids(), each("ann", "pat"), in_time, db => db.bids.remove((1, "ann")))
  for other in ["pat", "mal"] {
    expect not allows(with_bids(), other, in_time, db => force_bid(edit db, other, 900))
  }
}

test "a bid is made before the deadline, and within the order's limits" {
  expect allows(
    with_bids(),
    "cy",
    in_time,
    db => force_bid(edit db, "cy", 900, days: 21, credit: 60),
  )
  expect not allows(with_bids(), "cy", in_time, db => force_bid(edit db, "cy", 900, days: 22))
  expect not allows(with_bids(), "cy", in_time, db => force_bid(edit db, "cy", 900, credit: 61))
  expect not allows(with_bids(), "ann", deadline, db => force_bid(edit db, "ann", 900))
  expect not allows(with_bids(:closed), "cy", in_time, db => force_bid(edit db, "cy", 900))
  expect not allows(State {}, "cy", in_time, db => force_bid(edit db, "cy", 900))
}

test "a revised bid has a strictly lower adjusted cost" {
  expect allows(with_bids(), "ann", in_time, db => force_bid(edit db, "ann", 1_149.99, days: 6))
  expect not allows(with_bids(), "ann", in_time, db => force_bid(edit db, "ann", 1_150, days: 6))
  expect not allows(with_bids(), "ann", in_time, db => force_bid(edit db, "ann", 1_000))
}

test "each bid takes the next turn, and goes on the record" {
  terms = Terms { price: 900, delivery_days: 7, credit_days: 30 }
  for (turn, is_recorded) in [(3, true), (3, false), (0, true)] {
    is_allowed = allows(with_bids(), "cy", in_time, db => {
      db.bids.put((1, "cy"), Private("cy", Bid { terms, at: in_time, turn }))
      if is_recorded {
        db.offers.put((1, "cy", turn), Private("cy", Offer { terms, at: in_time }))
      }
    })

    expect is_allowed == (turn == 3 and is_recorded)
  }
}

test "the record of bids is never rewritten" {
  expect not allows(with_bids(), each("ann", "pat"), in_time, db => db.offers.remove((1, "ann", 1)))
}

test "only a bid that's being made goes on the record" {
  forged = Offer { terms: Terms { price: 900, delivery_days: 7, credit_days: 30 }, at: in_time }
  expect not allows(
    with_bids(),
    each("ann", "bo", "pat"),
    in_time,
    db => db.offers.put((1, "ann", 3), Private("ann", forged)),
  )

  // Ann's own bid doesn't cover a second row, or one that she can't read.
  (turn, owner) = each((4, "ann"), (3, "bo"))
  expect not allows(with_bids(), "ann", in_time, db => {
    force_bid(edit db, "ann", 900)
    db.offers.put((1, "ann", turn), Private(owner, forged))
  })
}

// ## Setting aside, and the award

// Bo took turn 2 in `with_bids`, and anyone else bid first.
fn force_standing(edit db: State, supplier_id: Str, standing: Standing) {
  terms = Terms { price: 1_000, delivery_days: 7, credit_days: 30 }
  turn = if supplier_id == "bo" { 2 } else { 1 }
  db.bids.put((1, supplier_id), Private(supplier_id, Bid { terms, at: in_time, turn, standing }))
}

fn force_award(edit db: State, supplier_id: Str) {
  force_standing(edit db, supplier_id, :won)
  db.orders.put(1, lumber_order(:awarded))
}

test "only a purchaser sets a bid aside or puts it back, and only until the order is decided" {
  (user_id, status) = (each("pat", "ann", "bo"), each(Status.all))
  expect allows(
    with_bids(status),
    user_id,
    in_time,
    db => force_standing(edit db, "ann", :set_aside("No")),
  ) == (user_id == "pat" and status is :open | :closed)
}

test "a supplier can't get out of being set aside by bidding again" {
  var before = with_bids()
  force_standing(edit before, "ann", :set_aside("No"))
  expect not allows(before, "ann", in_time, db => force_bid(edit db, "ann", 900))
}

test "a bid wins only as its order is awarded, and only from first place" {
  var before = with_bids(:closed)
  expect allows(before, "pat", deadline, db => force_award(edit db, "ann"))
  expect not allows(before, "pat", deadline, db => force_award(edit db, "bo"))
  expect not allows(before, "pat", deadline, db => force_standing(edit db, "ann", :won))
  expect not allows(with_bids(:open), "pat", deadline, db => force_award(edit db, "ann"))

  force_standing(edit before, "ann", :set_aside("No"))
  expect allows(before, "pat", deadline, db => force_award(edit db, "bo"))
  expect not allows(before, "pat", deadline, db => force_award(edit db, "ann"))
  force_bid(edit before, "cy", 999.99)
  expect not allows(before, "pat", deadline, db => force_award(edit db, "bo"))
}

test "an order is never awarded to a supplier who is disabled" {
  is_disabled = each(false, true)
  var before = with_order(:closed), tx = saved_state.fake_tx("pat", deadline, Role.purchaser.rank())
  id = members.add_account(edit tx, "ann@example.com", members.no_password(), database).id
  if is_disabled {
    members.disable(edit tx, id, members.allowed_by_app(), database)
  }

  force_bid(edit before, id, 1_000)
  var after = copy before
  force_award(edit after, id)
  saved_state.run_rules(before, after, edit tx)
  expect (tx.broken_rule is none) == not is_disabled
}

test "an order that's awarded has one winner" {
  expect not allows(
    with_bids(:closed),
    "pat",
    deadline,
    db => db.orders.put(1, lumber_order(:awarded)),
  )
}

test "one winner doesn't do for two orders" {
  var before = with_bids(:closed)
  before.orders.insert(2, lumber_order(:closed))
  expect not allows(before, "pat", deadline, db => {
    force_award(edit db, "ann")
    db.orders.put(2, lumber_order(:awarded))
  })
}

// ## Questions

// Saves a question under `asker`'s id, with none of the mutations' checks.
fn force_question(
  edit db: State,
  asker: Str,
  owner: Str,
  text: Message = "Why?",
  outcome: Outcome = :waiting,
) {
  db.questions.put((1, asker, 1), Private(owner, Question { text, outcome }))
}

test "only a supplier asks, in their own name and before the deadline" {
  for user_id in ["ann", "bo", "pat", "mal"] {
    for asker in ["ann", user_id] {
      for owner in ["ann", user_id] {
        expect allows(
          with_order(:open),
          user_id,
          in_time,
          db => force_question(edit db, asker, owner),
        ) == (user_id is "ann" | "bo" and asker == user_id and owner == user_id)
      }
    }
  }

  expect not allows(with_order(:open), "ann", deadline, db => force_question(edit db, "ann", "ann"))
  expect not allows(
    with_order(:canceled),
    "ann",
    in_time,
    db => force_question(edit db, "ann", "ann"),
  )
}

test "only a purchaser settles a question, once, and its words never change" {
  var before = with_order(:open)
  force_question(edit before, "ann", "ann")
  for user_id in ["ann", "pat"] {
    expect allows(
      before,
      user_id,
      in_time,
      db => force_question(edit db, "ann", "ann", outcome: :declined),
    ) == (user_id == "pat")
  }

  expect not allows(before, "pat", in_time, db => force_question(edit db, "ann", "ann", "Who?"))
  expect not allows(before, "pat", in_time, db => force_question(edit db, "ann", "bo"))
  expect not allows(before, "pat", in_time, db => db.questions.remove((1, "ann", 1)))
  force_question(edit before, "ann", "ann", outcome: :declined)
  expect not allows(
    before,
    "pat",
    in_time,
    db => force_question(edit db, "ann", "ann", outcome: :answered),
  )
}

test "a purchaser publishes an answer before the deadline, and it never changes" {
  var before = with_order(:open)
  answer = Clarification { question: "Why?", answer: "Because.", at: in_time }
  expect allows(before, "pat", in_time, db => db.clarifications.put((1, 1), answer))
  expect not allows(before, "ann", in_time, db => db.clarifications.put((1, 1), answer))
  expect not allows(before, "pat", deadline, db => db.clarifications.put((1, 1), answer))
  before.clarifications.put((1, 1), answer)
  expect not allows(before, "pat", in_time, db => db.clarifications.remove((1, 1)))
}

// ## Who is asked

// Returns a change by `user_id`, and the id of an account that it knows.
fn with_account(user_id: Str, role: Role, now: Moment = in_time) -> (saved_state.Tx, Text) {
  var tx = saved_state.fake_tx(user_id, now, role_of(user_id).rank())
  id = members.add_account(edit tx, "dale@example.com", members.no_password(), database).id
  members.set_role(edit tx, id, role.rank(), members.allowed_by_app(), database)
  (tx, id)
}

fn chosen_order(status: Status = :open) -> Order {
  Order { ..lumber_order(status), is_for_everyone: false }
}

// The State has just order 1, which asks only Ann.
fn asking_ann(status: Status = :open) -> State {
  var sample = State {}
  sample.orders.insert(1, chosen_order(status))
  sample.asked.insert((1, "ann"), Asking { id: "1" })
  sample
}

test "an order stays for everyone, or for chosen suppliers" {
  expect not allows_order(:open, "pat", in_time, chosen_order())
  expect not allows(asking_ann(), "pat", in_time, db => db.orders.put(1, lumber_order(:open)))
  expect allows(asking_ann(), "pat", in_time, db => db.orders.put(1, chosen_order(:canceled)))
}

fn allows_asking(before: State, edit tx: saved_state.Tx, id: Str) -> Bool {
  var after = copy before
  after.asked.put((1, id), Asking { id: "1" })
  saved_state.run_rules(before, after, edit tx)
  tx.broken_rule is none
}

test "only a purchaser asks someone to bid, and only an enabled supplier" {
  (user_id, role, is_disabled) = (each("pat", "ann"), each(Role.all), each(false, true))
  var (tx, id) = with_account(user_id, role)
  if is_disabled {
    members.disable(edit tx, id, members.allowed_by_app(), database)
  }

  expect allows_asking(asking_ann(), edit tx, id)
    == (user_id == "pat" and role is :supplier and not is_disabled)
  expect not allows(asking_ann(), "pat", in_time, db => db.asked.put((1, "nobody"), Asking {
    id: "1",
  }))
}

test "someone is asked only while bidding is open, and not on an order for everyone" {
  for (before, now) in [
    (asking_ann(), deadline),
    (asking_ann(:canceled), in_time),
    (with_order(:open), in_time),
    (State {}, in_time),
  ] {
    var (tx, id) = with_account("pat", :supplier, now)
    expect not allows_asking(before, edit tx, id)
  }
}

test "only a purchaser takes someone off an order, while bidding is open or as their account goes" {
  (user_id, now, status) =
    (each("pat", "bo"), each(in_time, deadline), each(Status.open, :canceled))
  var (tx, id) = with_account(user_id, :supplier, now)
  var before = asking_ann(status)
  before.asked.put((1, id), Asking { id: "2" })
  saved_state.run_rules(before, asking_ann(status), edit tx)
  expect (tx.broken_rule is none) == (user_id == "pat" and now == in_time and status is :open)

  // Ann has no account.
  expect allows(before, user_id, now, db => db.asked.remove((1, "ann"))) == (user_id == "pat")
}

test "a supplier who has bid or asked a question is never taken off" {
  var before = asking_ann()
  who = each("ann", "bo")
  if each(false, true) {
    force_bid(edit before, who, 900)
  } else {
    force_question(edit before, who, who)
  }

  expect allows(before, "pat", in_time, db => db.asked.remove((1, "ann"))) == (who == "bo")
}

test "only a supplier who is asked bids or has a question" {
  for id in ["ann", "bo"] {
    expect allows(asking_ann(), id, in_time, db => force_bid(edit db, id, 900)) == (id == "ann")
    expect allows(asking_ann(), id, in_time, db => force_question(edit db, id, id)) == (id == "ann")
  }
}

// ## Not bidding

// Saves it under `supplier_id`, with none of the mutation's checks.
fn force_not_bidding(edit db: State, supplier_id: Str, owner: Str) {
  db.not_bidding.put((1, supplier_id), Private(owner, NotBidding { reason: none }))
}

test "only a supplier who is asked says that they aren't bidding, for themselves and in time" {
  for user_id in ["ann", "bo", "pat", "mal"] {
    for id in ["ann", user_id] {
      for owner in ["ann", user_id] {
        expect allows(
          with_order(:open),
          user_id,
          in_time,
          db => force_not_bidding(edit db, id, owner),
        ) == (user_id is "ann" | "bo" and id == user_id and owner == user_id)
      }
    }
  }

  (id, now, status) = (each("ann", "bo"), each(in_time, deadline), each(Status.open, :canceled))
  expect allows(asking_ann(status), id, now, db => force_not_bidding(edit db, id, id))
    == (id == "ann" and now == in_time and status is :open)
}

test "only that supplier clears it, and in time, unless they're being taken off" {
  (user_id, now) = (each("ann", "bo", "pat"), each(in_time, deadline))
  var before = if each(false, true) { asking_ann() } else { with_order(:open) }
  force_not_bidding(edit before, "ann", "ann")
  expect allows(before, user_id, now, db => db.not_bidding.remove((1, "ann")))
    == (user_id == "ann" and now == in_time)
}

test "nobody who has bid, or has been taken off, is marked as not bidding" {
  expect not allows(with_bids(), "ann", in_time, db => force_not_bidding(edit db, "ann", "ann"))

  (user_id, is_cleared) = (each("ann", "pat"), each(false, true))
  var before = asking_ann()
  force_not_bidding(edit before, "ann", "ann")
  is_allowed = allows(before, user_id, in_time, db => {
    if user_id == "ann" { force_bid(edit db, "ann", 900) } else { db.asked.remove((1, "ann")) }
    if is_cleared { db.not_bidding.remove((1, "ann")) }
  })

  expect is_allowed == is_cleared
}

// ## Trades

test "only a purchaser changes trades, and only a supplier has them, up to ten" {
  (user_id, role, count) = (each("pat", "ann"), each(Role.all), each(10, 11))
  var (tx, id) = with_account(user_id, role)
  var given = State {}
  for i in 0..count { given.trades.put((id, "{i}"), "Lumber") }
  saved_state.run_rules(State {}, given, edit tx)
  expect (tx.broken_rule is none) == (user_id == "pat" and role is :supplier and count == 10)
  expect allows(given, user_id, in_time, db => db.trades.remove((id, "0"))) == (user_id == "pat")
}

// ## Room

test "a supplier's bids take only so much room on an order" {
  var before = with_order(:open)
  for cut in 0..1_000 { force_bid(edit before, "ann", 9_000 - Usd(cut)) }
  (user_id, age) = (each("ann", "bo"), each(-1h, 10m - 1ms, 10m))
  expect allows(before, user_id, Moment.epoch() + age, db => force_bid(edit db, user_id, 900))
    == (user_id == "bo" or age == 10m)
}

test "a supplier's questions take only so much room on an order" {
  var before = with_order(:open)
  question = Private("ann", Question { text: "Why?" })
  for count in 1..=21 {
    expect allows(before, "ann", in_time, db => db.questions.put((1, "ann", count), question))
      == (count <= 20)
    before.questions.put((1, "ann", count), question)
  }
}

// ## Accounts

test "only a purchaser can set someone else's name" {
  for user_id in ["ann", "bo", "pat"] {
    expect allows(State {}, user_id, in_time, db => db.names.put("ann", "Ann")) == (user_id != "bo")
  }
}

test "an invitation names whoever last sent it" {
  for sender_id in ["pat", "lee"] {
    expect allows(State {}, "pat", in_time, db => db.invited_by.put("sam", sender_id))
      == (sender_id == "pat")
  }
}

test "an invitation's sender is kept for as long as its account is" {
  var (tx, id) = with_account("pat", :waiting), before = State {}
  removed = each(id, "gone")
  before.invited_by.put(removed, "lee")
  saved_state.run_rules(before, State {}, edit tx)
  expect (tx.broken_rule is none) == (removed == "gone")
}

test "an open invitation to be a purchaser or an admin is from an enabled admin" {
  (role, sender_role, is_disabled) = (each(Role.all), each(Role.all), each(false, true))
  var (tx, sender_id) = with_account("pat", sender_role), sample = State {}
  if is_disabled {
    members.disable(edit tx, sender_id, members.allowed_by_app(), database)
  }

  id = members.add_account(edit tx, "sam@example.com", members.no_password(), database).id
  members.set_role(edit tx, id, role.rank(), members.allowed_by_app(), database)
  sample.invited_by.put(id, sender_id)
  saved_state.run_rules(sample, sample, edit tx)
  expect (tx.broken_rule is none)
    == (role is :waiting | :supplier or (sender_role is :admin and not is_disabled))
}
