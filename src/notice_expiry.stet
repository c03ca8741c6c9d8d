// A notice can wait in the queue for days, so whether it should still go is decided as it's sent.
import ./access
import ./brief
import ./notices { Event, Notice }
import ./order { Order, Status }
import ./state { State }

// `role` is its recipient's, and `saved` is the order that it's about.
pub fn has_expired(db: State, notice: Notice, role: Int, saved: Order) -> Bool {
  Notice { event, number, member_id, asking_id } = notice
  not access.may_see(db, role, member_id, number, saved)
    or (asking_id is not none and db.asked.get((number, member_id))?.id != asking_id)
    or not is_still_true(event, saved.status, recipient_place(db, notice))
}

// A notice that's tried again can go out after a later one, which it mustn't contradict.
fn is_still_true(event: Event, status: Status, place: Int?) -> Bool {
  match event {
    :posted | :extended => status is :open
    :passed => not status.is_final() and place is some(it) and it > 1
    :set_aside => place is none
    :put_back => not status.is_final() and place is not none
    :answered | :won | :lost | :canceled | :asked | :closed => true
  }
}

// Whether someone is mailed can then depend on no more than their own screen shows.
fn recipient_place(db: State, notice: Notice) -> Int? {
  claim if brief.bid_of(db, notice.number, notice.member_id) is some(own) {
    result == brief.place(db, notice.number, own)
  } else {
    result is none
  }

  access.place_of(db, notice.number, notice.member_id)
}
