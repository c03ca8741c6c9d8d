const formula = Formula {
  waiting_rate: 150,
  credit_rate: 4.25,
  max_delivery_days: 21,
  max_credit_days: 60,
}

fn offer(price: Price, delivery_days: Days, credit_days: Days) -> Terms {
  Terms { price, delivery_days, credit_days }
}

test "waiting adds to the price, and credit takes away from it" {
  expect formula.adjusted_cost(offer(18_400.50, 7, 30)) == 19_323  // + 1,050 - 127.50
  expect formula.adjusted_cost(offer(18_400.50, 0, 0)) == 18_400.50
  expect formula.adjusted_cost(offer(100, 0, 60)) == -155
}

test "a bid may reach the order's limits, but not pass them" {
  expect formula.refusal(none, offer(100, 21, 60)) is none
  expect formula.refusal(none, offer(100, 22, 60)) == :too_slow
  expect formula.refusal(none, offer(100, 21, 61)) == :too_much_credit
}

test "a revision is judged by its adjusted cost, and not by its price" {
  last = offer(1_000, 7, 30)
  expect formula.refusal(last, offer(999.99, 7, 30)) is none
  expect formula.refusal(last, offer(1_149.99, 6, 30)) is none
  expect formula.refusal(last, offer(1_150, 6, 30)) == :not_lower
  expect formula.refusal(last, offer(900, 8, 30)) == :not_lower
  expect formula.refusal(last, last) == :not_lower
}
