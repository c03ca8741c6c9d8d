// The buttons with which a purchaser extends, copies or cancels an order.
import icons { Icon }
import locale
import widgets/dialog
import widgets/menus
import ../../src/orders { Details }
import ./layout { Field }
import ./reason_dialog { ReasonDialog }

pub view OrderActions(order: Details) {
  var is_extending = false
  var is_canceling = false

  <div class="row">
    if order.status is :open {
      <button on.click={@is_extending = true}>"Extend the deadline"</button>
    }
    <menus.Menu>
      view label() { "More" <Icon name={icons.chevron_down}/> }
      <menus.MenuLink href="/orders/{order.number}">"See what suppliers see"</menus.MenuLink>
      <menus.MenuLink href="/new-order?like={order.number}">"Post a similar order"</menus.MenuLink>
      if order.status is :open | :closed {
        <menus.MenuItem on.click={@is_canceling = true}>"Cancel the order…"</menus.MenuItem>
      }
    </menus.Menu>
    if @is_extending {
      <ExtendDialog order={order} on.close={@is_extending = false}/>
    }
    if @is_canceling {
      <ReasonDialog
        title="Cancel this order?"
        detail="That's final. Everyone who is asked is shown your reason, so don't mention anyone's bid."
        accept="Cancel the order"
        on.accept={await Server.orders.cancel(order.number, value)}
        on.close={@is_canceling = false}
      />
    }
  </div>
}

view ExtendDialog(order: Details, on.close) {
  <dialog.Dialog aria-label="Extend the deadline" on.close={on.close()}>
    <form
      on.submit={
        await Server.orders.extend(order.number, form)
        await on.close()
      }
    >
      <h2>"Extend the deadline"</h2>
      <p class="muted">
        "Bidding now ends on {locale.date_time(order.deadline)}. A deadline can't be brought forward again."
      </p>
      <Field label="New deadline" name="deadline" type="datetime-local" required autofocus/>
      <footer>
        <button type="button" on.click={on.close()}>"Go back"</button>
        <button class="primary">"Extend"</button>
      </footer>
    </form>
  </dialog.Dialog>
}
