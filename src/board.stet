// The lists of orders that people start from.
import server/backend { User }
import server/saved_state
import ../share/pricing { Usd }
import ./access
import ./account
import ./bid
import ./bidding { Position }
import ./brief
import ./order { Order, Status }
import ./ranking
import ./roles { Role }
import ./state { State }

pub data Best { supplier_id: Text, name: Text, cost: Usd }

// A supplier is told their own position, and a purchaser how the bidding stands.
pub type Progress = own(Position) | overall(bidders: Int, best: Best?)

pub data Summary {
  key number: Int,
  title: Text,
  site: Text,
  materials: Int,
  deadline: Moment,
  status: Status,
  progress: Progress,
}

// Each list has the earliest deadline first.
pub data Board { may_post: Bool, open: List<Summary>, closed: List<Summary> }

export query current(user: User, db: State) -> Board {
  claim succeeds == (user.role >= Role.supplier.rank())
  claim if succeeds {
    lists_all(result.open, db, user, :open) and lists_all(result.closed, db, user, :closed)
  }

  claim if succeeds {
    every it in result.open + result.closed { shows_own_position(it, db, user) }
  }

  Board {
    may_post: access.is_purchaser(user),
    open: by_deadline(db, user, :open),
    closed: by_deadline(db, user, :closed),
  }
}

// This is `pub` for a lemma in privacy.stet.
pub fn by_deadline(db: State, user: User, status: Status) -> List<Summary> {
  claim if succeeds { lists_all(result, db, user, status) }

  summaries(db, user, access.orders(db, user, status)).sorted_by(it => it.deadline)
}

// Gives the orders that are awarded or canceled, newest first.
export query past(user: User, db: State) -> List<Summary> {
  claim if succeeds {
    every it in result { shows_own_position(it, db, user) }
  }

  summaries(db, user, access.past_orders(db, user))
}

// This is `pub` for a lemma in privacy.stet.
pub fn summaries(db: State, user: User, rows: [(Int, Order)]) -> List<Summary> {
  rows.map(((number, it)) => summary(db, user, number, it))
}

fn summary(db: State, user: User, number: Int, saved: Order) -> Summary {
  Summary {
    number,
    title: saved.posting.title,
    site: saved.posting.site,
    materials: saved.posting.lines.size,
    deadline: saved.deadline,
    status: saved.status,
    progress: progress(db, user, number, saved),
  }
}

fn progress(db: State, user: User, number: Int, saved: Order) -> Progress {
  if not access.is_purchaser(user) { return :own(bidding.position(db, user, number)) }
  field = bid.field(access.bids(db, user, number), saved.posting.formula)
  best = ranking.leader(field).map(it => Best {
    supplier_id: it.supplier_id,
    name: account.name_of(db, it.supplier_id),
    cost: it.cost,
  })

  :overall(field.size, best)
}

// The page counts down by this, in case the device's own clock is wrong. It saves nothing, but it
// mustn't be a query. Whoever followed that would get a new answer at each save, and so learn the
// moment that any rival bids. site/src/server_clock.stet calls it by its path.
export mutation time(_user: User) -> Moment {
  safe to repeat
  run in background

  claim never uses saved_state.Store

  Clock.now()
}

// ## For the claims above

spec fn lists_all(shown: [Summary], db: State, user: User, status: Status) -> Bool {
  every number: Int {
    if db.orders.row(number) is some(saved)
        and saved.status == status
        and brief.may_read(db, user, number) {
      any it in shown {
        it.number == number and it.deadline == saved.deadline and it.status == status
      }
    }
  }
}

// A supplier is shown their place, or that they have won, are set aside or have no bid.
spec fn shows_own_position(shown: Summary, db: State, user: User) -> Bool {
  user.role != Role.supplier.rank()
    or (shown.progress is :own(told) and brief.is_position_of(told, db, shown.number, user.id))
}
