// How figures are written on the page.
import locale
import ../../share/pricing { Usd }

pub fn dollars(amount: Usd) -> Text { locale.money(amount, "USD") }

pub fn days(count: Int) -> Text { count.with_noun("day", "days") }
