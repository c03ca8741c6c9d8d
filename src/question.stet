// Questions about an order, as they're saved.

pub type Message = Text
  where not it.is_blank() and it.char_count() <= 1_000, "Write up to 1,000 characters."

pub type Outcome = waiting | answered | declined

// A supplier's own words may give away who they are, so this row is `Private` to them.
pub data Question { text: Message, outcome: Outcome = :waiting }

// What every supplier is shown. The purchaser words the question as well as the answer.
pub data Clarification { question: Message, answer: Message, at: Moment }
