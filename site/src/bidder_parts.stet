// What a purchaser is shown of a bidder's account, beside their name.
import ../../src/order { Status }
import ../../src/people { Account }

// Once the order is decided, it no longer matters.
pub view DisabledMark(account: Account?, status: Status) {
  if account?.is_disabled == true and status is :open | :closed {
    <span class="badge danger">"Disabled"</span>
  }
}
