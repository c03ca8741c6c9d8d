// How a bid becomes one adjusted cost. The page uses this to show a supplier their cost as they
// type, and the server uses it to decide.

pub type Usd = Decimal(2)

// A form shows the message that follows each `where`.
pub type Price = Usd where 0 < it <= 100_000_000, "Enter a price from $0.01 to $100,000,000."
pub type DailyRate = Usd where 0 <= it <= 1_000_000, "Enter an amount from $0 to $1,000,000."
pub type Days = Int where 0 <= it <= 365, "Enter a number of days from 0 to 365."

// What a supplier offers. The price is for the whole order, delivered.
pub data Terms { price: Price, delivery_days: Days, credit_days: Days }

// What the purchaser publishes about how terms will be judged.
pub data Formula {
  waiting_rate: DailyRate,  // what each day of waiting costs
  credit_rate: DailyRate,   // what each day of payment credit is worth
  max_delivery_days: Days,
  max_credit_days: Days,
}

pub fn Formula.waiting_cost(self, terms: Terms) -> Usd { @waiting_rate * terms.delivery_days }
pub fn Formula.credit_worth(self, terms: Terms) -> Usd { @credit_rate * terms.credit_days }

pub fn Formula.adjusted_cost(self, terms: Terms) -> Usd {
  claim result.units
    == terms.price.units
      + @waiting_rate.units * terms.delivery_days
      - @credit_rate.units * terms.credit_days

  terms.price + @waiting_cost(terms) - @credit_worth(terms)
}

// An offer that's no better for the builder in any way never comes out cheaper.
pub proof fn worse_terms_never_cost_less(formula: Formula, good: Terms, bad: Terms) {
  require bad.price >= good.price
  require bad.delivery_days >= good.delivery_days
  require bad.credit_days <= good.credit_days
  claim formula.adjusted_cost(bad) >= formula.adjusted_cost(good)
}

pub type Refusal = too_slow | too_much_credit | not_lower

// Returns why a supplier whose last bid was `last` can't offer `terms`, or none if they can.
pub fn Formula.refusal(self, last: Terms?, terms: Terms) -> Refusal? {
  claim (result is none)
    == (terms.delivery_days <= @max_delivery_days
      and terms.credit_days <= @max_credit_days
      and if last is some(earlier) { @adjusted_cost(terms) < @adjusted_cost(earlier) })

  if terms.delivery_days > @max_delivery_days { return :too_slow }
  if terms.credit_days > @max_credit_days { return :too_much_credit }
  if last is some(earlier) and @adjusted_cost(terms) >= @adjusted_cost(earlier) {
    return :not_lower
  }

  none
}

pub fn Formula.explain(self, refusal: Refusal) -> Text {
  match refusal {
    :too_slow => "This order has to arrive within {@max_delivery_days.with_noun("day", "days")}."
    :too_much_credit =>
      "This order allows up to {@max_credit_days.with_noun("day", "days")} of credit."
    :not_lower => "A revision needs a lower adjusted cost than your last bid."
  }
}

// However much credit is offered, it can't hide a high price by more than the purchaser allowed.
pub proof fn credit_hides_a_limited_amount(formula: Formula, terms: Terms) {
  require formula.refusal(none, terms) is none
  claim terms.price.units - formula.adjusted_cost(terms).units
    <= formula.credit_rate.units * formula.max_credit_days
}
