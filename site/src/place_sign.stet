// The sign at the top of a supplier's screen, which says where they stand.
import ../../share/ordinals
import ../../src/bidding { Position }
import ../../src/order { Status }

pub type Tone = leading | chasing | quiet

data Sign { tone: Tone, lead_in: Text, headline: Text, advice: Text }

pub view PlaceSign(position: Position, status: Status) {
  live sign = sign_for(position, status)

  <div class="sign {@sign.tone.name}" role="status">
    <p class="wording">"{@sign.lead_in} " <strong>{@sign.headline}</strong></p>
    <p class="advice">{@sign.advice}</p>
  </div>
}

fn sign_for(position: Position, status: Status) -> Sign {
  match position {
    :no_bid if status is :open => Sign {
      tone: :quiet,
      lead_in: "You haven't",
      headline: "bid yet",
      advice: "Bid to find out your place. No rival will see your name or your terms.",
    }
    :no_bid => Sign {
      tone: :quiet,
      lead_in: "You",
      headline: "didn't bid",
      advice: "Bidding has ended.",
    }
    :not_bidding(reason) => Sign {
      tone: :quiet,
      lead_in: "You're",
      headline: "not bidding",
      advice: if reason is some(it) { "Your reason: {it}" } else { "You gave no reason." },
    }
    :set_aside(reason) => Sign {
      tone: :quiet,
      lead_in: "Your bid was",
      headline: "set aside",
      advice: "The purchaser says: {reason}",
    }
    :won => Sign {
      tone: :leading,
      lead_in: "You have",
      headline: "won",
      advice: "The order is yours, on the terms of your last bid.",
    }
    :place(place) => Sign {
      tone: tone_for(place, status),
      lead_in: if status is :open { "You are currently" } else { "You finished" },
      headline: ordinals.in_words(place),
      advice: advice_for(status, is_first: place == 1),
    }
  }
}

pub fn tone_for(place: Int, status: Status) -> Tone {
  if place == 1 { :leading } else if status is :open { :chasing } else { :quiet }
}

table advice_for(status: Status, is_first: Bool) -> Str {
  :open     | true  => "A rival can still pass you before the deadline."
  :open     | false => "A lower price, a quicker delivery or longer credit could move you up."
  :closed   | _     => "Bidding has closed, and the purchaser has yet to award the order."
  :awarded  | _     => "The order went to another supplier."
  :canceled | _     => "The order was canceled."
}
