// The sign at the top of a supplier's screen, which says where they stand.
import ../../src/bidding { Position }
import ../../src/order { Status }
import ./position_words { tone, wording }

pub view PlaceSign(position: Position, status: Status) {
  (lead_in, headline) = wording(position, status, :order)

  <div class="sign {tone(position, status).name}" role="status">
    <p class="wording">"{lead_in} " <strong>{headline}</strong></p>
    <p class="advice">{advice(position, status)}</p>
  </div>
}

fn advice(position: Position, status: Status) -> Text {
  match position {
    :no_bid if status is :open =>
      "Bid to find out your place. No rival will see your name or your terms."
    :no_bid => "Bidding has ended."
    :not_bidding(some(reason)) => "Your reason: {reason}"
    :not_bidding(none) => "You gave no reason."
    :set_aside(reason) => "The purchaser says: {reason}"
    :won => "The order is yours, on the terms of your last bid."
    :place(place) => advice_for_place(status, is_first: place == 1)
  }
}

table advice_for_place(status: Status, is_first: Bool) -> Str {
  :open     | true  => "A rival can still pass you before the deadline."
  :open     | false => "A lower price, a quicker delivery or longer credit could move you up."
  :closed   | _     => "Bidding has closed, and the purchaser has yet to award the order."
  :awarded  | _     => "The order went to another supplier."
  :canceled | _     => "The order was canceled."
}
