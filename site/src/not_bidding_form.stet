// The form for a supplier who won't bid. It stays once they've said so, to change the reason.
import widgets/toasts
import ../../src/bidding { Position }
import ../../src/not_bidding

pub view NotBiddingForm(number: Int, position: Position) {
  live has_said = position is :not_bidding(_)

  // The field keeps the saved reason, so that a second press doesn't wipe it.
  live saved_reason: Text = if position is :not_bidding(some(reason)) { reason } else { "" }

  // allow(unchecked-edit): the latest reason is meant to replace the last, even from another tab.
  <form
    class="card not-bidding"
    on.submit={
      await Server.not_bidding.say(number, form)
      form.reset()
      toasts.show("The purchaser can see that you're not bidding.")
    }
  >
    <h2>
      if @has_said { "You've said that you're not bidding" } else { "Can't supply this order?" }
    </h2>
    <div>
      <label>
        "Reason (optional)"
        <textarea
          name="reason"
          rows="2"
          value={@saved_reason}
          aria-label="Reason (optional)"
        ></textarea>
        <small>
          if @has_said { "Saying it again replaces your reason. " }
          "No rival will see this, and you can still bid until the deadline."
        </small>
      </label>
    </div>
    <div class="row">
      <button>"Not bidding"</button>
      if @has_said {
        <button type="button" on.click={await Server.not_bidding.undo(number)}>"Undo"</button>
      }
    </div>
  </form>
}
