// What a purchaser is shown of a bidder's account, beside their name.
import ../../src/order { Status }
import ../../src/people { Account, Accounts }
import ../../src/standings { Bidder }

// Once the order is decided, it no longer matters.
pub view DisabledMark(account: Account?, status: Status) {
  if account?.is_disabled == true and status is :open | :closed {
    <span class="badge danger">"Disabled"</span>
  }
}

// Names may repeat, so a sentence that names a bidder gives their address too. The accounts can be
// two seconds behind the bids, so someone who has only just been approved may not be among them.
pub fn name_and_address(bidder: Bidder, accounts: Accounts) -> Text {
  account = accounts.get(bidder.choice.supplier_id) else return bidder.name
  "{bidder.name} ({account.email})"
}
