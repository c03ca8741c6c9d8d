// What a bid is made of, and what the purchaser publishes about how it will be judged.

pub type Usd = Decimal(2)

// A form shows the message that follows each `where`.
pub type DailyRate = Usd where 0 <= it <= 1_000_000, "Enter an amount from $0 to $1,000,000."
pub type Days = Int where 0 <= it <= 365, "Enter a number of days from 0 to 365."

pub data Formula {
  waiting_rate: DailyRate,  // what each day of waiting costs
  credit_rate: DailyRate,   // what each day of payment credit is worth
  max_delivery_days: Days,
  max_credit_days: Days,
}
