// How figures are written on the page.
import locale
import ../../share/pricing { Terms, Usd }

pub fn dollars(amount: Usd) -> Text { locale.money(amount, "USD") }

pub fn days(count: Int) -> Text { count.with_noun("day", "days") }

pub fn terms_in_words(terms: Terms) -> Text {
  credit = if terms.credit_days == 0 { "no" } else { "{days(terms.credit_days)} of" }
  "{dollars(terms.price)}, delivered in {days(terms.delivery_days)}, with {credit} credit"
}
