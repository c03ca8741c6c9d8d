// Works out where the chart of the bidding draws things. Positions are percentages of its width and
// height, from the top left.
import ../../share/pricing { Usd }

pub data Point { turn: Int, cost: Usd }

// `ticks` are round amounts, from the highest down. Every point is between the first and the last.
pub type Scale {
  pub readonly ticks: List<Usd>,
  low: Usd,
  high: Usd,
  first_turn: Int,
  last_turn: Int,
}

// Returns none if there's nothing to draw.
pub fn scale_for(points: [Point]) -> Scale? {
  (costs, turns) = (points.map(it => it.cost.units), points.map(it => it.turn))
  (least, most) = (try costs.min(), try costs.max())
  step = tick_step(most - least)
  bottom = least.floor_div(step)
  top = max(most.ceil_div(step), bottom + 1)
  Scale {
    ticks: List.filled_by(top - bottom + 1, i => Usd.units((top - i) * step)),
    low: Usd.units(bottom * step),
    high: Usd.units(top * step),
    first_turn: try turns.min(),
    last_turn: try turns.max(),
  }
}

// Returns the cents in the smallest of $1, $2, $5, $10 and so on that covers `range` in five steps.
fn tick_step(range: Int) -> Int {
  var power = 100
  loop {
    for factor in [1, 2, 5] {
      if factor * power * 5 >= range { return factor * power }
    }

    power *= 10
  }
}

// Half a turn is left free at each end.
pub fn Scale.x(self, turn: Int) -> F64 {
  100.0 * (F64(turn - @first_turn) + 0.5) / F64(@last_turn - @first_turn + 1)
}

pub fn Scale.y(self, cost: Usd) -> F64 {
  100.0 * F64((@high - cost).units) / F64((@high - @low).units)
}

// Returns the corners of one supplier's line, given their bids from the earliest. It stays level
// until each revision, and runs on to the right edge.
pub fn Scale.corners(self, points: [Point]) -> List<(F64, F64)> {
  var corners = List<(F64, F64)>()
  for i, point in points {
    until = if points.get(i + 1) is some(next) { @x(next.turn) } else { 100.0 }
    corners.push((@x(point.turn), @y(point.cost)))
    corners.push((until, @y(point.cost)))
  }

  corners
}
