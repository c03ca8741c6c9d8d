fn ticks_for(costs: [Usd]) -> List<Usd>? {
  scale_for(costs.map(cost => Point { turn: 1, cost }))?.ticks
}

test "the ticks are round amounts that cover the bids" {
  expect ticks_for([10_910, 11_330]) == [11_400, 11_300, 11_200, 11_100, 11_000, 10_900]
  expect ticks_for([500]) == [501, 500]
  expect ticks_for([-155, 30]) == [50, 0, -50, -100, -150, -200]
  expect ticks_for([]) is none
}

test "every bid is inside the chart, and it has at most seven ticks" (cents: List<i32>) {
  points = List.filled_by(cents.size, i => Point { turn: i + 1, cost: Usd.units(cents[i]) })
  scale = scale_for(points) else return
  expect scale.ticks.size <= 7
  for (x, y) in scale.corners(points) { expect 0.0 <= x <= 100.0 and 0.0 <= y <= 100.0 }
}
