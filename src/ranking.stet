// Who is ahead of whom.
import ../share/pricing { Usd }

// A supplier's latest bid. An order's bids take turns 1, 2, 3 and so on as they're saved. Ties go
// by that and not by the clock, which can give two bids the same time, or be set back.
pub data Entry { supplier_id: Text, cost: Usd, turn: Int }

pub fn Entry.is_ahead_of(self, other: Entry) -> Bool {
  claim if @cost != other.cost { result == (@cost < other.cost) }
  claim if @cost == other.cost { result == (@turn < other.turn) }

  (@cost, @turn) < (other.cost, other.turn)
}

// Counts from 1.
pub fn place(entry: Entry, field: [Entry]) -> Int {
  claim result
    == 1 + field.count(
      rival => rival.cost < entry.cost or (rival.cost == entry.cost and rival.turn < entry.turn)
    )
  claim (result == 1) == every rival in field { not rival.is_ahead_of(entry) }

  1 + field.count(rival => rival.is_ahead_of(entry))
}

// Returns the entry in first place.
pub fn leader(field: [Entry]) -> Entry? {
  claim (result is none) == field.is_empty()
  claim if result is some(best) { field.has(best) and place(best, field) == 1 }

  // The builder never passes over a cheaper offer.
  claim if result is some(best) {
    every rival in field { best.cost <= rival.cost }
  }

  field.min_by(entry => (entry.cost, entry.turn))
}

// Whoever is ahead has the better place, so two suppliers are never told the same one.
pub proof fn places_follow_the_order(field: [Entry], better: Entry, worse: Entry) {
  require field.has(better) and better.is_ahead_of(worse)
  claim place(better, field) < place(worse, field)
}

// Lowering your cost never loses you a place, although it takes a later turn.
pub proof fn improving_never_hurts(rivals: [Entry], before: Entry, after: Entry) {
  require after.cost < before.cost
  claim place(after, rivals) <= place(before, rivals)
}
