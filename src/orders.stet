// An order's life: it's posted, perhaps extended, closes at its deadline, and may be canceled.
import calls
import server/backend { Staff, Tx, User }
import server/jobs
import ./access
import ./account
import ./audience { Audience }
import ./brief
import ./notices
import ./order { Decision, Order, Posting, Reason, Status }
import ./recipients
import ./state { database, State }

// An order as a supplier may see it, which doesn't say who is asked.
pub data Details {
  number: Int,
  posting: Posting,
  purchaser: Text,
  deadline: Moment,
  status: Status,
  cancel_reason: Text?,
}

export query get(user: User, db: State, number: Int) -> Details {
  claim succeeds == brief.may_read(db, user, number)
  claim if succeeds {
    db.orders.row(number) is some(it)
      and result.posting == it.posting
      and result.deadline == it.deadline
      and result.status == it.status
  }

  saved = access.order(db, user, number)
  Details {
    number,
    posting: saved.posting,
    purchaser: account.name_of(db, saved.posted_by),
    deadline: saved.deadline,
    status: saved.status,
    cancel_reason: if saved.decision?.reason is some(reason) { Text(reason) } else { none },
  }
}

pub data NewOrder { posting: Posting, deadline: Moment, audience: Audience }

pub data Template { posting: Posting, audience: Audience }

// Gives an earlier order for the form to start from. The page leaves out whoever is disabled, since
// a query that takes the State can't read the members.
export query template(staff: Staff, db: State, like: Int?) -> Template? {
  number = try like
  saved = access.order_to_manage(db, staff, number)
  Template {
    posting: saved.posting,
    audience: if saved.is_for_everyone {
      :everyone
    } else {
      :chosen(access.asked(db, staff, number))
    },
  }
}

const first_number = 101

// Returns the order's number. Orders are never removed, so no number is used twice.
export mutation post(_: Staff, edit db: State, edit tx: Tx, new: NewOrder) -> Int {
  claim brief.keeps_names_and_answers(old db, db)
  claim succeeds
    == ((old tx).now < new.deadline <= (old tx).now + 366 * 24h
      and if new.audience is :chosen(ids) {
        brief.may_add(old db, (old tx).members, first_number + (old db).orders.size(), ids)
      })

  claim if succeeds {
    match new.audience {
      :everyone => identical(db.asked, (old db).asked)
      :chosen(ids) => brief.adds_just(old db, db, result, ids)
    }
  }

  claim if succeeds {
    db.orders.row(result) == Order {
      posting: new.posting,
      posted_by: tx.user_id,
      posted_at: tx.now,
      deadline: new.deadline,
      is_for_everyone: new.audience is :everyone,
    } and db.orders.differs_only_at((old db).orders, result)
  }

  check_deadline(new.deadline, tx.now)
  number = first_number + db.orders.size()
  db.orders.insert(number, Order {
    posting: new.posting,
    posted_by: tx.user_id,
    posted_at: tx.now,
    deadline: new.deadline,
    is_for_everyone: new.audience is :everyone,
  })

  match new.audience {
    :everyone => recipients.tell_suppliers(edit tx, :posted, number)
    :chosen(ids) => audience.ask_to_bid(edit db, edit tx, number, ids)
  }

  number
}

// A deadline can't be brought forward, so a mistyped year would leave the order open for good.
fn check_deadline(deadline: Moment, now: Moment) {
  if deadline <= now {
    fail calls.invalid("That time has already passed.", field: "deadline")
  }

  if deadline - now > 366 * 24h {
    fail calls.invalid("Choose a deadline within a year.", field: "deadline")
  }
}

export mutation extend(staff: Staff, edit db: State, edit tx: Tx, number: Int, deadline: Moment) {
  claim brief.keeps_names_and_answers(old db, db)
  claim if succeeds {
    (old db).orders.row(number) is some(was)
      and db.orders.row(number) == Order { ..was, deadline }
      and db.orders.differs_only_at((old db).orders, number)
  }

  // Everyone who is asked is told, and nobody else.
  claim before notices.tell(_, id, event, about) {
    event is :extended and about == number and brief.hears_of(old db, (old tx).members, number, id)
  }

  claim if succeeds {
    every id: Text {
      if brief.hears_of(old db, (old tx).members, number, id) { notices.tell(_, id, _, _) called }
    }
  }

  saved = access.order_to_manage(db, staff, number)
  if not saved.takes_bids(tx.now) {
    fail calls.invalid("Bidding has ended, so the deadline can't be extended.")
  }

  if deadline <= saved.deadline {
    fail calls.invalid("Choose a time after the current deadline.", field: "deadline")
  }

  check_deadline(deadline, tx.now)
  db.orders.put(number, Order { ..saved, deadline })
  recipients.tell_asked(db, edit tx, :extended, number)
}

export mutation cancel(staff: Staff, edit db: State, edit tx: Tx, number: Int, reason: Reason) {
  claim brief.keeps_names_and_answers(old db, db)
  claim if succeeds {
    (old db).orders.row(number) is some(was)
      and db.orders.row(number) == Order {
        ..was,
        status: :canceled,
        decision: Decision { by: tx.user_id, at: tx.now, reason },
      }
      and db.orders.differs_only_at((old db).orders, number)
  }

  // Everyone who is asked is told, or from the deadline on just the bidders.
  claim before notices.tell(_, id, event, about) {
    event is :canceled
      and about == number
      and brief.hears_of_canceling(old db, (old tx).members, number, id, (old tx).now)
  }

  claim if succeeds {
    every id: Text {
      if brief.hears_of_canceling(old db, (old tx).members, number, id, (old tx).now) {
        notices.tell(_, id, _, _) called
      }
    }
  }

  saved = access.order_to_manage(db, staff, number)
  check_is_undecided(saved)
  decision = Decision { by: tx.user_id, at: tx.now, reason }
  db.orders.put(number, Order { ..saved, status: :canceled, decision })
  if saved.takes_bids(tx.now) {
    recipients.tell_asked(db, edit tx, :canceled, number)
  } else {
    recipients.tell_bidders(db, edit tx, :canceled, number)
  }
}

pub fn check_is_undecided(saved: Order) {
  if saved.status.is_final() {
    fail calls.invalid("This order has already been {saved.status.name}.")
  }
}

// Runs until the server stops.
pub fn close_at_deadlines() {
  jobs.when_due(database, db => db.orders.times(it => it.closes), close)
}

fn close(edit db: State, edit tx: Tx, number: Int) {
  saved = db.orders.get(number) else panic("an order that's due is there")
  if saved.status is :open and tx.now >= saved.deadline {
    db.orders.put(number, Order { ..saved, status: :closed })
    recipients.tell_poster(edit tx, saved.posted_by, :closed, number)
  }
}
