// How each saved row may change. `State.rules` asks these about every row that a change touches.
// `was` is none for a row that's being added, and `next` is none for one that's being removed.
import ./order { Order }

// ## Orders

// This is the one change to an order that no purchaser makes.
pub fn only_closes(was: Order?, next: Order?) -> Bool {
  was is some(earlier) and next == Order { ..earlier, status: :closed }
}

pub fn keeps_posting(was: Order?, next: Order?) -> Bool {
  earlier = was else return true
  next is some(later) and later.posting == earlier.posting
}

pub fn deadline_is_fair(was: Order?, next: Order?, now: Moment) -> Bool {
  later = next else return true
  earlier = was else return now < later.deadline
  later.deadline == earlier.deadline
    or (earlier.takes_bids(now) and later.deadline > earlier.deadline)
}

pub fn step_is_in_order(was: Order?, next: Order?, now: Moment) -> Bool {
  later = next else return false
  earlier = was else return later.status is :open
  match (earlier.status, later.status) {
    (:awarded | :canceled, _) => later == earlier
    (:open, :closed) => now >= earlier.deadline
    (:open, :awarded) | (:closed, :open) => false
    else => true
  }
}
