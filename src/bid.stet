// Bids, as they're saved. Each row is `Private` to its supplier.
import ../share/pricing { Formula, Terms }
import ./brief
import ./order { Reason }
import ./ranking { Entry }

pub type Standing = running | set_aside(Reason) | won

// A supplier's latest bid on an order. Suppliers mustn't be shown `turn`, which would tell them how
// often their rivals have bid.
pub data Bid { terms: Terms, at: Moment, turn: Int, standing: Standing = :running }

// A bid that's set aside isn't ranked.
pub fn Bid.entry(self, supplier_id: Str, formula: Formula) -> Entry? {
  claim (result is none) == (@standing is :set_aside(_))
  claim if result is some(it) {
    it.supplier_id == supplier_id
      and it.cost.units == brief.cents(formula, @terms)
      and it.turn == @turn
  }

  if @standing is :set_aside(_) { return none }
  Entry { supplier_id, cost: formula.adjusted_cost(@terms), turn: @turn }
}

// Returns the entries that are ranked, given an order's bids and their suppliers' ids.
pub fn field(bids: [(Text, Bid)], formula: Formula) -> List<Entry> {
  claim every row in bids {
    if row.1.entry(row.0, formula) is some(entry) { result.has(entry) }
  }

  claim every entry in result {
    any row in bids { row.1.entry(row.0, formula) == entry }
  }

  claim result.size == bids.count(row => row.1.standing is not :set_aside(_))

  bids.filter_map(((supplier_id, it)) => it.entry(supplier_id, formula))
}

// A row in the record of every bid that was ever made.
pub data Offer { terms: Terms, at: Moment }

// What a supplier has said in place of bidding.
pub data NotBidding { reason: Reason? }
