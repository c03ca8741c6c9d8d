// Suppliers' trades.
part of rules

pub fn check_trades(before: State, after: State, edit tx: Tx) {
  trades_given_fairly = tx.keeps_rule(
    "only a purchaser changes trades, and only a supplier has them, up to ten",
    after.trades.all_changes(before.trades, (key, _, next) => {
      if next is none { return is_by_purchaser(tx) }
      is_by_purchaser(tx)
        and tx.members.get(key.0)?.role == Role.supplier.rank()
        and after.trades.count_under(key.0) <= 10
    }),
  )
  proved require trades_given_fairly
}
