// A notice tells one person to look at an order, and waits in a queue until it's mailed.
// recipients.stet chooses who gets one, notice_expiry.stet says when it's no longer true, and
// notice_mail.stet writes and sends it.
import json { Json }
import server/backend { Tx }
import server/jobs

// These names are saved. `asked` is the one place where that word means a question.
pub table Event | headline: Str                           | is_for_purchaser: Bool {
  posted        | "A new order is open for bids"          | false
  passed        | "You're no longer first"                | false
  extended      | "The deadline has been extended"        | false
  answered      | "The purchaser has answered a question" | false
  set_aside     | "Your bid has been set aside"           | false
  put_back      | "Your bid is back in the ranking"       | false
  won           | "You have won"                          | false
  lost          | "The order went to another supplier"    | false
  canceled      | "The order has been canceled"           | false
  asked         | "A supplier has a question"             | true
  closed        | "Bidding has closed"                    | true
}

// `asking_id` is for mail that someone gets as a chosen supplier. It's dropped once they've been
// taken off, even if they're added again.
pub data Notice { event: Event, number: Int, member_id: Text, asking_id: Text? = none }
pub Notice is Json { is_saved = true }

pub data Notices {}

pub Notices is jobs.Queue {
  name = "notices"
  Value = Notice
}

// The mail is queued in the same change as the event, so a crash can't lose it.
pub fn tell(edit tx: Tx, member_id: Str, event: Event, number: Int, take asking_id: Text? = none) {
  Notices {}.add(edit tx, "{number}", Notice { event, number, member_id, asking_id })
}
