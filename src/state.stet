// What the server saves, and the rules that it follows. Rows are held in memory, and each change is
// synced to a log on disk before the reply is sent.
import server/members
import server/private_rows { Private }
import server/saved_state
import server/store
import ./bid { Bid, NotBidding, Offer }
import ./order { Asking, AskingIndexes, Order, OrderIndexes }
import ./question { Clarification, Question }
import ./roles { Role }
import ./rules
import ./trade { TradeIndexes, TradeName }

// A form shows the message that follows each `where`.
pub type UserName = Text
  where not it.is_blank() and it.char_count() <= 100, "Enter a name of up to 100 characters."

pub type State {
  // By user id. A supplier's name is their company's.
  pub names: store.Table<Text, UserName> = store.Table(),
  pub orders: store.Table<Int, Order, store.InMemory, OrderIndexes> = store.Table(),  // by number
  pub clarifications: store.Table<(Int, Int), Clarification> = store.Table(),         // by order

  // These are by order and supplier. main.stet lists the code that can look inside their rows.
  pub bids: store.Table<(Int, Text), Private<Bid>> = store.Table(),
  pub offers: store.Table<(Int, Text, Int), Private<Offer>> = store.Table(),  // and then by turn
  pub questions: store.Table<(Int, Text, Int), Private<Question>> = store.Table(),
  pub not_bidding: store.Table<(Int, Text), Private<NotBidding>> = store.Table(),

  // By order and supplier. A supplier may only learn whether they can see an order.
  pub asked: store.Table<(Int, Text), Asking, store.InMemory, AskingIndexes> = store.Table(),

  // By supplier and trade. Only purchasers see these.
  pub trades: store.Table<(Text, Text), TradeName, store.InMemory, TradeIndexes> = store.Table(),

  // By user id, the id of whoever last invited them. There's no row for someone who was invited as
  // a supplier, or before this table was added.
  pub invited_by: store.Table<Text, Text> = store.Table(),
}

pub State is store.Tables

pub const database = saved_state.Database<State>.new()

// Users sign in with an email address that they've shown is theirs. Their session is in a cookie.
pub const store_options: saved_state.Options = saved_state.Options {
  members: members.Options {
    token_transport: :cookie,
    names: :confirmed_emails,
    // So that an admin who leaves can be removed by another. Any admin can then demote or disable
    // the rest.
    top_role: Role.admin.rank(),
  },
}

pub State is saved_state.Stored {
  keeps_members = true
  keeps_jobs = true
  staff_role = Role.purchaser.rank()  // The lowest rank for an export that takes `Staff`.

  // This runs after every change, and nothing is saved if a rule is broken.
  fn rules(before: State, after: State, edit tx: saved_state.Tx) {
    // A new table won't compile until it's listed here, as a reminder to give it rules.
    State {
      names: _,
      orders: _,
      bids: _,
      offers: _,
      questions: _,
      not_bidding: _,
      clarifications: _,
      asked: _,
      trades: _,
      invited_by: _,
    } = after

    rules.check_accounts(before, after, edit tx)
    rules.check_orders(before, after, edit tx)
    rules.check_audience(before, after, edit tx)
    rules.check_bids(before, after, edit tx)
    rules.check_not_bidding(before, after, edit tx)
    rules.check_awards(before, after, edit tx)
    rules.check_questions(before, after, edit tx)
    rules.check_trades(before, after, edit tx)
    rules.check_room(before, after, edit tx)

    // With a line of its own, this function passes the topics' `proved require` lines on to each
    // mutation and job. Without one, it would have to prove them itself, for any change at all.
    proved require true
  }
}
