// How a supplier's position is worded and colored, on each screen that shows it.
import ../../share/ordinals
import ../../src/bidding { Position }
import ../../src/order { Status }

pub type Screen = order | board | past_orders

// Returns a lead-in, and then the words that a screen may show larger.
pub table wording(position: Position, status: Status, screen: Screen) -> (Str, Text) {
  :place(place)   | :open | _            => ("You are currently", ordinals.in_words(place))
  :place(place)   | _     | _            => ("You finished", ordinals.in_words(place))
  :won            | _     | :past_orders => ("You", "won")
  :won            | _     | _            => ("You have", "won")
  :set_aside(_)   | _     | _            => ("Your bid was", "set aside")
  :not_bidding(_) | _     | :order       => ("You're", "not bidding")
  :not_bidding(_) | _     | :board       => ("Not", "bidding")
  :no_bid         | :open | _            => ("You haven't", "bid yet")
  _               | _     | _            => ("You", "didn't bid")
}

pub fn sentence(position: Position, status: Status, screen: Screen) -> Text {
  (lead_in, headline) = wording(position, status, screen)
  "{lead_in} {headline}"
}

// These are classes in style.css.
pub type Tone = leading | chasing | quiet

pub table tone(position: Position, status: Status) -> Tone {
  :won or :place(1) | _     => :leading
  :place(_)         | :open => :chasing
  _                 | _     => :quiet
}
