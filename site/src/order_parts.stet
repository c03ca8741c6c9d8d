// The parts of an order that suppliers and purchasers both see.
import icons { Icon }
import locale
import ../../share/pricing { Formula }
import ../../src/order { Posting, Status }
import ../../src/orders { Details }
import ./countdown { Countdown }
import ./words { days, dollars }

// `children` are its buttons.
pub view OrderHeader(order: Details, children: view()) {
  <title>"{order.posting.title} (order {order.number})"</title>
  <header class="order-header">
    <div>
      <p class="eyebrow muted">"Order {order.number}"</p>
      <h1>{order.posting.title}</h1>
      <p class="facts">
        <StatusBadge status={order.status} deadline={order.deadline}/>
        <span>
          <Icon name={icons.calendar_clock}/>
          "Deadline {locale.date_time(order.deadline)}"
        </span>
        <span><Icon name={icons.map_pin}/>{order.posting.site}</span>
        <span><Icon name={icons.hard_hat}/>{order.purchaser}</span>
      </p>
    </div>
    children()
  </header>
}

pub view StatusBadge(status: Status, deadline: Moment) {
  match status {
    :open => <span class="badge"><Icon name={icons.timer}/><Countdown deadline={deadline}/></span>
    :closed => <span class="badge warning">"Bidding closed"</span>
    :awarded => <span class="badge success">"Awarded"</span>
    :canceled => <span class="badge danger">"Canceled"</span>
  }
}

pub view Cancellation(reason: Str) {
  <p class="alert danger written">"This order was canceled. The purchaser says: {reason}"</p>
}

pub view MaterialsCard(posting: Posting) {
  <div class="card stack">
    <h2>"Materials"</h2>
    <ul class="list materials">
      for i, line in posting.lines key i {
        <li><div>{line.material}</div> <strong>{line.quantity}</strong></li>
      }
    </ul>
    if not posting.notes.is_blank() { <p class="notes">{posting.notes}</p> }
  </div>
}

pub view FormulaCard(formula: Formula) {
  <div class="card stack">
    <h2>"How bids are compared"</h2>
    <dl class="rates">
      <div>
        <dt>"Each day of waiting adds"</dt>
        <dd class="amount">{dollars(formula.waiting_rate)}</dd>
        <dd>"Deliver within {days(formula.max_delivery_days)}"</dd>
      </div>
      <div>
        <dt>"Each day of credit takes off"</dt>
        <dd class="amount">{dollars(formula.credit_rate)}</dd>
        <dd>"Offer up to {days(formula.max_credit_days)}"</dd>
      </div>
    </dl>
    <p class="muted">"The lowest adjusted cost wins, and a tie goes to whoever got there first."</p>
  </div>
}
