// How the bidding went: a chart of each supplier's adjusted cost, and the record of their bids.
import locale
import ../../share/limits { offers_shown }
import ../../src/standings { Bidder }
import ./bid_table { BidRow, BidTable, who_sent }
import ./plot
import ./plot { Point, Scale }

// The palette has this many colors.
const most_lines = 8

// A bid that's set aside is left out, since it's often a mistake that would flatten the rest.
pub view BidChart(bidders: List<Bidder>) {
  live leading = bidders.filter(it => (it.place else most_lines + 1) <= most_lines)

  // This order keeps each supplier's color as their places change.
  live shown = @leading.sorted_by(it => it.steps.last()?.turn else 0)

  scale = plot.scale_for(@shown.flat_map(points_of)) else return

  <div class="card stack">
    <h2>"Adjusted cost, bid by bid"</h2>
    <div
      class="chart"
      role="img"
      aria-label="Each supplier's adjusted cost. The table below has the figures."
    >
      <div class="ticks">
        for i, tick in scale.ticks key i { <span>{locale.money(tick, "USD", decimals: 0)}</span> }
      </div>
      <svg viewBox="0 0 100 100" preserveAspectRatio="none">
        for i, tick in scale.ticks key i {
          <line class="rule" x1="0" x2="100" y1={scale.y(tick)} y2={scale.y(tick)}/>
        }
        for i, bidder in @shown key i { <Series bidder={bidder} scale={scale} color={i + 1}/> }
      </svg>
    </div>
    <ul class="legend">
      for i, bidder in @shown key i { <li class="series-{i + 1}">{bidder.name}</li> }
    </ul>
  </div>
}

fn points_of(bidder: Bidder) -> List<Point> {
  bidder.steps.reversed().map(step => Point { turn: step.turn, cost: step.cost })
}

view Series(bidder: Bidder, scale: Scale, color: Int) {
  live points = points_of(bidder)
  live corners = scale.corners(@points).map(((x, y)) => "{x.to_fixed(1)},{y.to_fixed(1)}")

  <g class="series-{color}">
    <polyline points={@corners.join(" ")}/>

    // A line of no length with round ends stays a circle however the chart is stretched.
    for point in @points key point.turn {
      (x, y) = (scale.x(point.turn), scale.y(point.cost))
      <line class="dot" x1={x} x2={x} y1={y} y2={y}/>
    }
  </g>
}

// A row's id is its turn.
fn rows_of(bidder: Bidder) -> List<BidRow> {
  bidder.steps.map(step => BidRow(step.turn, step.at, step.terms, step.cost, name: bidder.name))
}

pub view BidRecord(bidders: List<Bidder>) {
  live rows = bidders.flat_map(rows_of).sorted_by(row => -row.id)

  <div class="card stack">
    <h2>"Every bid, newest first"</h2>
    if bidders.any(it => it.steps.size == offers_shown) {
      <p class="muted">"Only each supplier's latest {offers_shown} are shown."</p>
    }
    <BidTable label="Every bid" first_column={who_sent} rows={@rows}/>
  </div>
}
