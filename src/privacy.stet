// Proves what a caller can't learn, by making the same call on two States and comparing the
// replies. Nothing calls this code. main.stet imports it so that it's proved.
import calls { CallError }
import error
import server/backend { Tx, User }
import ../share/limits { offers_shown, past_orders_shown }
import ../share/pricing { Terms }
import ./access
import ./account
import ./bid { Standing }
import ./bidding
import ./board
import ./brief
import ./not_bidding
import ./order { Order, Status }
import ./orders
import ./question { Message }
import ./questions
import ./roles { Role }
import ./state { State }

// ## What a supplier may know

// The two States may differ in everything that isn't listed here: every order that the supplier
// isn't asked to bid on, who else is asked, anyone's trades, who else has an account, who has bid,
// how often and on what terms, what they've asked, who isn't bidding and why, and who is set aside
// or has won.
spec fn look_alike(one: State, other: State, id: Str) -> Bool {
  one.names.row(id) == other.names.row(id) and every number: Int {
    brief.is_asked(one, number, id) == brief.is_asked(other, number, id)
      and if brief.is_asked(one, number, id) { look_alike_on(one, other, id, number) }
  }
}

spec fn look_alike_on(one: State, other: State, id: Str, number: Int) -> Bool {
  identical(published(one, number), published(other, number))
    and identical(
      one.clarifications.all().under(number).values(),
      other.clarifications.all().under(number).values(),
    )
    and purchaser_name(one, number) == purchaser_name(other, number)
    and own_standing(one, id, number) == own_standing(other, id, number)
    and brief.said_by(one, number, id) == brief.said_by(other, number, id)
    and own_place(one, id, number) == own_place(other, id, number)
    and one.offers.count_under((number, id)) == other.offers.count_under((number, id))
    and one.questions.count_under((number, id)) == other.questions.count_under((number, id))
    and identical(
      one.offers.all().under((number, id)).reversed().limit(offers_shown).values(),
      other.offers.all().under((number, id)).reversed().limit(offers_shown).values(),
    )
    and identical(
      one.questions.all().under((number, id)).to_list(),
      other.questions.all().under((number, id)).to_list(),
    )
}

// This leaves out whether it's for everyone.
spec fn published(db: State, number: Int) -> Order? {
  Order { ..(try db.orders.row(number)), is_for_everyone: true }
}

spec fn purchaser_name(db: State, number: Int) -> Text? {
  db.names.row(try db.orders.row(number)?.posted_by)
}

// This leaves out the bid's turn, which counts the rivals' bids. So does the list of offers above.
spec fn own_standing(db: State, id: Str, number: Int) -> (Terms, Standing)? {
  own = try brief.bid_of(db, number, id)
  (own.terms, own.standing)
}

// This is the only fact here that depends on a rival.
spec fn own_place(db: State, id: Str, number: Int) -> Int? {
  own = try brief.bid_of(db, number, id)
  if own.standing is :running { brief.place(db, number, own) } else { none }
}

// ## What a supplier can call

// These have every export that takes the State and not `Staff`. privacy.tests fails if there's
// another.
pub type Query = me | current | past | order(Int) | mine(Int) | questions(Int)

pub type Mutation =
  | offer(number: Int, terms: Terms)
  | ask(number: Int, text: Message)
  | say(number: Int, reason: Text)
  | undo(number: Int)

type Reply =
  | me(account.Me)
  | current(board.Board)
  | past(List<board.Summary>)
  | order(orders.Details)
  | mine(bidding.MyBidding)
  | questions(questions.Questions)
  | saved(())
  | refused(CallError)
  | failed(error.Error)

fn reply(db: State, user: User, query: Query) -> Reply {
  or_refusal(() => match query {
    :me => :me(account.me(user, db))
    :current => :current(board.current(user, db))
    :past => :past(board.past(user, db))
    :order(number) => :order(orders.get(user, db, number))
    :mine(number) => :mine(bidding.mine(user, db, number))
    :questions(number) => :questions(questions.list(user, db, number))
  })
}

fn reply_to_mutation(edit db: State, edit tx: Tx, user: User, mutation: Mutation) -> Reply {
  or_refusal(() => match mutation {
    :offer(number, terms) => :saved(bidding.offer(user, edit db, edit tx, number, terms))
    :ask(number, text) => :saved(questions.ask(user, edit db, edit tx, number, text))
    :say(number, reason) => :saved(not_bidding.say(user, edit db, edit tx, number, reason))
    :undo(number) => :saved(not_bidding.undo(user, edit db, edit tx, number))
  })
}

// A refusal can give a secret away too, so it's compared like any other reply.
fn or_refusal(call: fn() -> Reply fails CallError | error.Error) -> Reply fails nothing {
  call() catch refusal {
    match refusal {
      CallError(e) => :refused(e)
      error.Error(e) => :failed(e)
    }
  }
}

// ## The promises

pub proof fn a_newcomer_sees_no_orders(db: State, other: State, user: User, query: Query) {
  require user.role < Role.supplier.rank() and query is not :me
  claim reply(db, user, query) is :refused(_)
  claim identical(reply(db, user, query), reply(other, user, query))
}

pub proof fn no_query_shows_a_rival(db: State, other: State, user: User, query: Query) {
  require user.role < Role.purchaser.rank() and look_alike(db, other, user.id)
  claim if reply(db, user, query) returns first {
    if reply(other, user, query) returns second { identical(first, second) }
  }

  lists_agree(db, other, user, :open)
  lists_agree(db, other, user, :closed)
  past_agrees(db, other, user)
  if query is :questions(number) and brief.is_asked(db, number, user.id) {
    questions_agree(db, other, user, number)
  }
}

// The two transactions may differ too, as in who the members are.
pub fn no_mutation_shows_a_rival(
  edit db: State,
  edit other: State,
  edit tx: Tx,
  edit other_tx: Tx,
  user: User,
  mutation: Mutation,
) -> ProofOnly<Bool> fails nothing {
  proved require tx.now == other_tx.now
  proved require user.role < Role.purchaser.rank()
  proved require user.role < Role.supplier.rank() or look_alike(db, other, user.id)
  claim result

  first = reply_to_mutation(edit db, edit tx, user, mutation)
  second = reply_to_mutation(edit other, edit other_tx, user, mutation)
  proof_only(identical(first, second))
}

proof fn lists_agree(db: State, other: State, user: User, status: Status) {
  require user.role < Role.purchaser.rank() and look_alike(db, other, user.id)
  claim if board.by_deadline(db, user, status) returns first {
    if board.by_deadline(other, user, status) returns second { identical(first, second) }
  }

  if access.orders(db, user, status) returns one {
    if access.orders(other, user, status) returns two {
      prove every row in one {
        other.orders.row(row.0)?.status == status and brief.may_read(other, user, row.0)
      }

      prove every row in two {
        db.orders.row(row.0)?.status == status and brief.may_read(db, user, row.0)
      }

      same_members_sorted(one.map(row => row.0), two.map(row => row.0), (a, b) => a < b)
      prove one.size == two.size and every i in 0..one.size { one[i].0 == two[i].0 }
      summaries_agree(db, other, user, one, two)
    }
  }
}

proof fn past_agrees(db: State, other: State, user: User) {
  require user.role < Role.purchaser.rank() and look_alike(db, other, user.id)
  claim if board.past(user, db) returns first {
    if board.past(user, other) returns second { identical(first, second) }
  }

  if access.past_orders(db, user) returns one {
    if access.past_orders(other, user) returns two {
      latest_agree(db, other, user, one, two, past_orders_shown)
    }
  }
}

// The two lists have the same orders, which may differ in whether they're for everyone.
proof fn summaries_agree(
  db: State,
  other: State,
  user: User,
  one: [(Int, Order)],
  two: [(Int, Order)],
) {
  require user.role < Role.purchaser.rank() and look_alike(db, other, user.id)
  require one.size == two.size and every i in 0..one.size {
    one[i].0 == two[i].0
      and brief.is_asked(db, one[i].0, user.id)
      and db.orders.row(one[i].0) == one[i].1
      and other.orders.row(two[i].0) == two[i].1
  }

  claim if board.summaries(db, user, one) returns first {
    if board.summaries(other, user, two) returns second { identical(first, second) }
  }
}

// Two lists of the latest past orders have the same numbers in their first `count` rows.
proof fn latest_agree(
  db: State,
  other: State,
  user: User,
  one: [(Int, Order)],
  two: [(Int, Order)],
  count: Int,
) {
  require 0 <= count <= past_orders_shown
  require every number: Int {
    brief.is_past(db, user, number) == brief.is_past(other, user, number)
  }

  require brief.is_latest_past(one, db, user) and brief.is_latest_past(two, other, user)
  claim min(one.size, count) == min(two.size, count)
  claim every i in 0..min(one.size, count) { one[i].0 == two[i].0 }

  if count > 0 { latest_agree(db, other, user, one, two, count - 1) }
}

proof fn questions_agree(db: State, other: State, user: User, number: Int) {
  require brief.is_asked(db, number, user.id)
  require user.role < Role.purchaser.rank() and look_alike(db, other, user.id)
  claim if access.questions(db, user, number) returns first {
    if access.questions(other, user, number) returns second { identical(first, second) }
  }

  claim if access.questions(db, user, number) returns own {
    every row in own { row.0.1 == user.id }
  }
}
