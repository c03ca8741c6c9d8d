// Purchasers give suppliers trades, so that they can ask all of one trade to bid.
import calls
import unicode
import server/backend { Staff, Tx }
import ./roles { Role }
import ./state { State }
import ./trade { TradeName }
import ./visible { is_visible }

const most_trades = 10

pub fn of(db: State, supplier_id: Str) -> List<Text> {
  db.trades.all().under(supplier_id).values().map(name => Text(name))
}

export mutation give(_: Staff, edit db: State, edit tx: Tx, id: Text, trade: Text) {
  claim identical(db.asked, (old db).asked) and identical(db.orders, (old db).orders)

  typed =
    name_in(trade) else fail calls.invalid("Enter a trade of 1 to 40 characters.", field: "trade")
  if tx.members.get(id)?.role != Role.supplier.rank() {
    fail calls.invalid("Only a supplier can have a trade.")
  }

  key = unicode.name_key(typed)
  if db.trades.has((id, key)) { return }
  if db.trades.count_under(id) >= most_trades {
    fail calls.invalid("A supplier can have up to {most_trades} trades.", field: "trade")
  }

  // Everyone in a trade has the same spelling, so the page can compare the names as they are.
  in_use = db.trades.all_with_key(it => it.trade, key).limit(1).values()
  db.trades.insert((id, key), in_use.first() else typed)
}

fn name_in(typed: Str) -> TradeName? {
  if is_visible(typed) { TradeName.of(Text(unicode.trim(typed))) } else { none }
}

export mutation remove(_: Staff, edit db: State, id: Text, trade: Text) {
  claim identical(db.asked, (old db).asked) and identical(db.orders, (old db).orders)

  db.trades.remove((id, unicode.name_key(trade)))
}

pub fn remove_all(edit db: State, supplier_id: Str) {
  for key in db.trades.all().under(supplier_id).keys() { db.trades.remove(key) }
}
