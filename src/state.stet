// What the server saves, and the rules that it follows. Rows are held in memory, and each change is
// synced to a log on disk before the reply is sent.
import server/members
import server/private_rows { Private }
import server/saved_state
import server/store
import ./bid { Bid, NotBidding, Offer }
import ./order { Asking, AskingIndexes, Order, OrderIndexes }
import ./question { Clarification, Question }
import ./roles { Role }
import ./rules
import ./trade { TradeIndexes, TradeName }

// A form shows the message that follows each `where`.
pub type UserName = Text
  where not it.is_blank() and it.char_count() <= 100, "Enter a name of up to 100 characters."

pub type State {
  // By user id. A supplier's name is their company's.
  pub names: store.Table<Text, UserName> = store.Table(),
  pub orders: store.Table<Int, Order, store.InMemory, OrderIndexes> = store.Table(),  // by number
  pub clarifications: store.Table<(Int, Int), Clarification> = store.Table(),         // by order

  // These are by order and supplier. main.stet lists the code that can look inside their rows.
  pub bids: store.Table<(Int, Text), Private<Bid>> = store.Table(),
  pub offers: store.Table<(Int, Text, Int), Private<Offer>> = store.Table(),  // and then by turn
  pub questions: store.Table<(Int, Text, Int), Private<Question>> = store.Table(),
  pub not_bidding: store.Table<(Int, Text), Private<NotBidding>> = store.Table(),

  // By order and supplier. A supplier may only learn whether they can see an order.
  pub asked: store.Table<(Int, Text), Asking, store.InMemory, AskingIndexes> = store.Table(),

  // By supplier and trade. Only purchasers see these.
  pub trades: store.Table<(Text, Text), TradeName, store.InMemory, TradeIndexes> = store.Table(),

  // By user id, the id of whoever last invited them. There's no row for someone who was invited as
  // a supplier, or before this table was added.
  pub invited_by: store.Table<Text, Text> = store.Table(),
}

pub State is store.Tables

pub const database = saved_state.Database<State>.new()

// Users sign in with an email address that they've shown is theirs. Their session is in a cookie.
pub const store_options: saved_state.Options = saved_state.Options {
  members: members.Options {
    token_transport: :cookie,
    names: :confirmed_emails,
    // So that an admin who leaves can be removed by another. Any admin can then demote or disable
    // the rest.
    top_role: Role.admin.rank(),
  },
}

pub State is saved_state.Stored {
  keeps_members = true
  keeps_jobs = true
  staff_role = Role.purchaser.rank()  // The lowest rank for an export that takes `Staff`.

  // This runs after every change, and nothing is saved if a rule is broken. Each `proved require`
  // also has `stet prove` show that no mutation or job can break that rule.
  fn rules(before: State, after: State, edit tx: saved_state.Tx) {
    // A new table won't compile until it's listed here.
    State {
      names,
      orders,
      bids,
      offers,
      questions,
      not_bidding,
      clarifications,
      asked,
      trades,
      invited_by,
    } = after

    is_purchaser = tx.role >= Role.purchaser.rank()

    only_own_name = names.all_changes(before.names, (member_id, _, _) => member_id == tx.user_id)
    tx.guard_rule("only a purchaser can set someone else's name", only_own_name or is_purchaser)

    // ## Invitations

    senders_named = tx.keeps_rule(
      "an invitation names whoever last sent it",
      invited_by.all_changes(before.invited_by, (_, _, next) => next is none or next == tx.user_id),
    )
    proved require senders_named

    tx.guard_rule(
      "an invitation's sender is kept for as long as its account is",
      invited_by.all_changes(
        before.invited_by,
        (id, _, next) => next is not none or tx.members.get(id) is none,
      ),
    )

    // This reads every row, since it's the accounts that change. Only a purchaser can change
    // those, so a bid needn't wait for it.
    tx.guard_rule(
      "an open invitation to be a purchaser or an admin is from an enabled admin",
      not is_purchaser or rules.invitations_may_stand(after, tx),
    )

    // ## Orders

    by_purchasers = tx.keeps_rule(
      "only a purchaser can post or change an order",
      is_purchaser
        or orders.all_changes(before.orders, (_, was, next) => rules.only_closes(was, next)),
    )
    proved require by_purchasers

    postings_fixed = tx.keeps_rule(
      "an order's materials, rates and limits never change",
      orders.all_changes(before.orders, (_, was, next) => rules.keeps_posting(was, next)),
    )
    proved require postings_fixed

    // Suppliers are shown this person's name, so it mustn't be a rival's.
    posters_named = tx.keeps_rule(
      "an order names the purchaser who posted it",
      orders.all_changes(
        before.orders,
        (_, was, next) => next?.posted_by == (was?.posted_by else tx.user_id),
      ),
    )
    proved require posters_named

    deadlines_fair = tx.keeps_rule(
      "a deadline only moves later, and only before it has passed",
      orders.all_changes(
        before.orders,
        (_, was, next) => rules.deadline_is_fair(was, next, tx.now),
      ),
    )
    proved require deadlines_fair

    steps_in_order = tx.keeps_rule(
      "an order closes at its deadline, is awarded only after that, and is decided once",
      orders.all_changes(
        before.orders,
        (_, was, next) => rules.step_is_in_order(was, next, tx.now),
      ),
    )
    proved require steps_in_order

    // ## Who is asked

    audiences_fixed = tx.keeps_rule(
      "an order stays for everyone, or for chosen suppliers",
      orders.all_changes(before.orders, (_, was, next) => {
        was is none or was?.is_for_everyone == next?.is_for_everyone
      }),
    )
    proved require audiences_fixed

    asked_fairly = tx.keeps_rule(
      "only a purchaser asks someone to bid, only an enabled supplier, and only while bidding is open",
      asked.all_changes(before.asked, (key, _, next) => {
        next is none or (is_purchaser and rules.may_be_asked(orders.get(key.0), key.1, tx))
      }),
    )
    proved require asked_fairly

    taken_off_fairly = tx.keeps_rule(
      "only a purchaser takes someone off an order, while bidding is open or as their account goes",
      asked.all_changes(before.asked, (key, _, next) => {
        next is not none or (is_purchaser and rules.may_be_taken_off(orders.get(key.0), key.1, tx))
      }),
    )
    proved require taken_off_fairly

    bidders_stay = tx.keeps_rule(
      "a supplier who has bid or asked a question is never taken off",
      asked.all_changes(before.asked, (key, _, next) => {
        next is not none or (not bids.has(key) and questions.count_under(key) == 0)
      }),
    )
    proved require bidders_stay

    only_those_asked = tx.keeps_rule(
      "only a supplier who is asked bids or has a question",
      offers.all_changes(before.offers, (key, _, _) => rules.is_asked(after, key.0, key.1))
        and questions.all_changes(before.questions, (key, was, _) => {
          was is not none or rules.is_asked(after, key.0, key.1)
        }),
    )
    proved require only_those_asked

    // ## Bids

    own_bids = tx.keeps_rule(
      "only a supplier can bid, and only in their own name",
      bids.all_changes(before.bids, (key, was, next) => rules.is_by_owner(key.1, was, next, tx)),
    )
    proved require own_bids

    bids_in_time = tx.keeps_rule(
      "a bid is made before the deadline, and within the order's limits",
      bids.all_changes(before.bids, (key, was, next) => {
        rules.is_in_time_and_limits(before.orders.get(key.0), was, next, tx.now)
      }),
    )
    proved require bids_in_time

    revisions_lower = tx.keeps_rule(
      "a revised bid has a strictly lower adjusted cost",
      bids.all_changes(before.bids, (key, was, next) => {
        rules.is_lower(before.orders.get(key.0), was, next)
      }),
    )
    proved require revisions_lower

    turns_taken = tx.keeps_rule(
      "each bid takes the next turn, and goes on the record",
      bids.all_changes(before.bids, (key, was, next) => {
        rules.takes_next_turn(before, after, key, was, next)
      }),
    )
    proved require turns_taken

    record_fixed = tx.keeps_rule(
      "the record of bids is never rewritten",
      offers.all_old_rows(before.offers, _ => false),
    )
    proved require record_fixed

    record_true = tx.keeps_rule(
      "only a bid that's being made goes on the record",
      offers.all_changes(
        before.offers,
        (key, _, next) => rules.records_a_bid(before, after, key, next),
      ),
    )
    proved require record_true

    // ## Not bidding

    said_fairly = tx.keeps_rule(
      "only a supplier who is asked says that they aren't bidding, for themselves and in time",
      not_bidding.all_changes(before.not_bidding, (key, _, next) => {
        next is none
          or (next?.owner == key.1
            and rules.is_asked(after, key.0, key.1)
            and rules.speaks_for_self(before.orders.get(key.0), key.1, tx))
      }),
    )
    proved require said_fairly

    cleared_fairly = tx.keeps_rule(
      "only that supplier clears it, and in time, unless they're being taken off",
      not_bidding.all_changes(before.not_bidding, (key, _, next) => {
        next is not none
          or rules.speaks_for_self(before.orders.get(key.0), key.1, tx)
          or (before.asked.has(key) and not asked.has(key))
      }),
    )
    proved require cleared_fairly

    marks_true = tx.keeps_rule(
      "nobody who has bid, or has been taken off, is marked as not bidding",
      not_bidding.all_changes(
        before.not_bidding,
        (key, _, next) => next is none or not bids.has(key),
      )
        and bids.all_changes(
          before.bids,
          (key, was, _) => was is not none or not not_bidding.has(key),
        )
        and asked.all_changes(
          before.asked,
          (key, _, next) => next is not none or not not_bidding.has(key),
        ),
    )
    proved require marks_true

    // ## Setting aside, and the award

    standings_by_purchasers = tx.keeps_rule(
      "only a purchaser sets a bid aside or puts it back, and only until the order is decided",
      bids.all_changes(before.bids, (key, was, next) => {
        rules.standing_is_fair(before.orders.get(key.0), was, next, is_purchaser)
      }),
    )
    proved require standings_by_purchasers

    first_place_wins = tx.keeps_rule(
      "a bid wins only as its order is awarded, and only from first place",
      bids.all_changes(
        before.bids,
        (key, was, next) => rules.win_is_earned(before, after, key, was, next),
      ),
    )
    proved require first_place_wins

    winners_enabled = tx.keeps_rule(
      "an order is never awarded to a supplier who is disabled",
      bids.all_changes(before.bids, (key, _, next) => rules.winner_is_enabled(key.1, next, tx)),
    )
    proved require winners_enabled

    awards_have_winners = tx.keeps_rule(
      "an order that's awarded has one winner",
      orders.all_changes(
        before.orders,
        (number, _, next) => next?.status != :awarded
          or rules.adds_one_winner(before, after, number),
      ),
    )
    proved require awards_have_winners

    // ## Questions

    own_questions = tx.keeps_rule(
      "only a supplier asks, in their own name and before the deadline",
      questions.all_changes(before.questions, (key, was, next) => {
        was is not none or rules.is_asked_fairly(before.orders.get(key.0), key.1, next, tx)
      }),
    )
    proved require own_questions

    questions_settled_once = tx.keeps_rule(
      "only a purchaser settles a question, once, and its words never change",
      questions.all_changes(before.questions, (_, was, next) => {
        was is none or (is_purchaser and rules.only_settles(was, next))
      }),
    )
    proved require questions_settled_once

    answers_stand = tx.keeps_rule(
      "a purchaser publishes an answer before the deadline, and it never changes",
      clarifications.all_changes(before.clarifications, (key, was, _) => {
        was is none and is_purchaser and before.orders.get(key.0)?.takes_bids(tx.now) == true
      }),
    )
    proved require answers_stand

    // ## Trades

    trades_given_fairly = tx.keeps_rule(
      "only a purchaser changes trades, and only a supplier has them, up to ten",
      trades.all_changes(before.trades, (key, _, next) => {
        is_purchaser and (next is none or rules.trades_fit(key.0, trades.count_under(key.0), tx))
      }),
    )
    proved require trades_given_fairly

    // ## Room

    // None of these is ever freed. Suppliers can add no other rows, but for one on each order that
    // has their bid or says that they aren't bidding.
    room_is_left = tx.keeps_rule(
      "a supplier takes only so much room on an order",
      offers.all_changes(before.offers, (key, _, _) => {
        rules.offers_fit(before.orders.get(key.0), offers.count_under((key.0, key.1)), tx.now)
      })
        and questions.all_changes(before.questions, (key, was, _) => {
          was is not none or questions.count_under((key.0, key.1)) <= 20
        }),
    )
    proved require room_is_left
  }
}
