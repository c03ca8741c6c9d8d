// These tests break each rule in `State.rules` on purpose. The mutations never do, so nothing else
// would notice if a rule were weakened or removed.
import ./order { framing_lumber, Status }

const deadline = Moment.epoch() + 2h
const in_time = deadline - 1ms

fn lumber_order(status: Status) -> Order {
  Order { posting: framing_lumber(), posted_by: "pat", posted_at: Moment.epoch(), deadline, status }
}

// The State has just order 1.
fn with_order(status: Status) -> State {
  var sample = State {}
  sample.orders.insert(1, lumber_order(status))
  sample
}

// Pat is a purchaser, Mal is waiting to be approved, and anyone else is a supplier.
table role_of(user_id: Str) -> Role {
  "pat" => :purchaser
  "mal" => :waiting
  else  => :supplier
}

// Returns whether the rules let `user_id` make this edit to `before`.
fn allows(before: State, user_id: Str, now: Moment, make_edit: fn(edit State)) -> Bool {
  var after = copy before, tx = saved_state.fake_tx(user_id, now, role_of(user_id).rank())
  make_edit(edit after)
  saved_state.run_rules(before, after, edit tx)
  tx.broken_rule is none
}

fn allows_order(was: Status, user_id: Str, now: Moment, next: Order) -> Bool {
  allows(with_order(was), user_id, now, db => db.orders.put(1, next))
}

test "only a purchaser can set someone else's name" {
  for user_id in ["ann", "bo", "pat"] {
    expect allows(State {}, user_id, in_time, db => db.names.put("ann", "Ann")) == (user_id != "bo")
  }
}

test "only a purchaser can post or change an order" {
  user_id = each("pat", "ann", "mal")
  expect allows(State {}, user_id, in_time, db => db.orders.put(1, lumber_order(:open)))
    == (user_id == "pat")
  expect allows_order(:open, user_id, in_time, lumber_order(:canceled)) == (user_id == "pat")
}

test "an order's materials, rates and limits never change" {
  var edited = lumber_order(:open)
  edited.posting.formula.waiting_rate = 151
  expect not allows_order(:open, "pat", in_time, edited)
  expect not allows(with_order(:open), "pat", in_time, db => db.orders.remove(1))
}

test "a deadline only moves later, and only before it has passed" {
  later = Order { ..lumber_order(:open), deadline: deadline + 1h }
  expect allows_order(:open, "pat", in_time, later)
  expect not allows_order(:open, "pat", deadline, later)
  expect not allows_order(:open, "pat", Moment.epoch(), Order { ..later, deadline: in_time })
  expect not allows(State {}, "pat", deadline, db => db.orders.put(1, lumber_order(:open)))
}

test "an order closes at its deadline, is awarded only after that, and is decided once" {
  expect allows_order(:open, "", deadline, lumber_order(:closed))
  expect not allows_order(:open, "pat", in_time, lumber_order(each(:closed, :awarded)))
  expect not allows_order(:closed, "pat", deadline, lumber_order(:open))
  expect not allows_order(:canceled, "pat", deadline, lumber_order(each(:open, :closed, :awarded)))
  expect not allows_order(:awarded, "pat", deadline, lumber_order(:canceled))
  expect not allows(State {}, "pat", in_time, db => db.orders.put(1, lumber_order(:closed)))
}
