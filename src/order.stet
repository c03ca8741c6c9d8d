// An order for materials, as it's saved.
import server/store
import ../share/pricing { Formula }

pub type Title = Text
  where not it.is_blank() and it.char_count() <= 100, "Enter a title of up to 100 characters."

pub type Site = Text
  where not it.is_blank() and it.char_count() <= 200, "Enter a place of up to 200 characters."

pub type Notes = Text where it.char_count() <= 2_000, "Keep the notes to 2,000 characters."

pub type Material = Text
  where not it.is_blank() and it.char_count() <= 200, "Name a material in up to 200 characters."

// This is text because suppliers only read it, and each trade has its own units.
pub type Quantity = Text
  where not it.is_blank() and it.char_count() <= 40, "Enter a quantity, such as 40 sheets."

pub data Line { key id: Int, material: Material, quantity: Quantity }
pub type Lines = List<Line> where 1 <= it.size <= 100, "List from 1 to 100 materials."

// What the purchaser publishes. Suppliers bid on the strength of it, so it never changes.
pub data Posting { title: Title, site: Site, lines: Lines, notes: Notes, formula: Formula }

// An order closes by itself at its deadline, and then waits for a purchaser to decide.
pub type Status = open | closed | awarded | canceled

pub fn Status.is_final(self) -> Bool { self is :awarded | :canceled }

pub type Reason = Text
  where not it.is_blank() and it.char_count() <= 500, "Give a reason in up to 500 characters."

// Only a cancellation has a reason.
pub data Decision { by: Text, at: Moment, reason: Reason? = none }

pub data Order {
  posting: Posting,
  posted_by: Text,
  posted_at: Moment,
  deadline: Moment,
  status: Status = :open,
  decision: Decision? = none,

  // If not, it's for those in `State.asked`. The default is for the orders from before that choice.
  is_for_everyone: Bool = true,
}

// A row that says that a supplier is asked to bid on an order. They get another `id` if they're
// taken off and asked again, so that held-up mail about the first time isn't sent.
pub data Asking { id: Text }

pub data AskingIndexes { supplier: store.Index<Text> }

pub AskingIndexes is store.Indexes<(Int, Text), Asking> {
  fn add_keys(edit self, key: (Int, Text), _asking: Asking) { @supplier.add(key.1) }
}

// The job that closes an order can run late, so this looks at the clock too.
pub fn Order.takes_bids(self, now: Moment) -> Bool {
  claim result == (@status is :open and now < @deadline)

  if now >= @deadline { false } else { @status is :open }
}

pub data OrderIndexes { status: store.Index<Text>, closes: store.Due }

pub OrderIndexes is store.Indexes<Int, Order> {
  fn add_keys(edit self, _number: Int, order: Order) {
    @status.add(order.status.name)
    if order.status is :open { @closes.add(order.deadline) }
  }
}
