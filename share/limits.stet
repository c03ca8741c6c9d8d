// How much of a list that only grows is sent to the page.

pub const past_orders_shown = 1_000

// This is for each supplier on each order.
pub const offers_shown = 100
