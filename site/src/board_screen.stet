// The first screen, with a card for each order that hasn't been decided.
import icons { Icon }
import ../../src/bidding { Position }
import ../../src/board { Best, Summary }
import ../../src/order { Status }
import ../../src/people
import ./bidder_parts { DisabledMark }
import ./layout { Shell }
import ./order_parts { StatusBadge }
import ./position_words { sentence, tone, wording }
import ./words { dollars }

view BoardScreen() at "/" in Shell {
  live board = await Server.board.current()

  <title>"Orders"</title>
  <header>
    <h1>"Orders"</h1>
    if @board.may_post {
      <a class="button primary" href="/new-order"><Icon name={icons.plus}/>"Post an order"</a>
    }
  </header>

  // A closed order is a purchaser's next job, but a supplier can do no more about it.
  if @board.may_post and not @board.closed.is_empty() {
    <Cards heading="Ready to award" orders={@board.closed}/>
  }
  if @board.open.is_empty() {
    <p class="empty">"No orders are open."</p>
  } else {
    <Cards heading="Open for bids" orders={@board.open}/>
  }
  if not @board.may_post and not @board.closed.is_empty() {
    <Cards heading="Waiting for the award" orders={@board.closed}/>
  }
}

view Cards(heading: Str, orders: List<Summary>) {
  <h2>{heading}</h2>
  <ul class="cards" aria-label={heading}>
    for order in orders { <OrderCard order={order}/> }
  </ul>
}

pub fn address_of(order: Summary) -> Href {
  if order.progress is :own(_) {
    "/orders/{order.number}"
  } else {
    "/orders/{order.number}/standings"
  }
}

view OrderCard(order: Summary) {
  <li class="card">
    <div class="about">
      <p class="row">
        <span class="eyebrow muted">"Order {order.number}"</span>
        <span class="end"><StatusBadge status={order.status} deadline={order.deadline}/></span>
      </p>
      <h3><a href={address_of(order)}>{order.title}</a></h3>
      <p class="muted">"{order.materials.with_noun("material", "materials")} for {order.site}"</p>
    </div>
    match order.progress {
      :own(position) => <OwnStrip position={position} status={order.status}/>
      :overall(bidders, best) => <OverallStrip bidders={bidders} best={best} status={order.status}/>
    }
  </li>
}

view OwnStrip(position: Position, status: Status) {
  <p class="strip {tone(position, status).name}">
    if position is :place(_) {
      (lead_in, place) = wording(position, status, :board)
      "{lead_in} "
      <strong class="place">{place}</strong>
    } else {
      "{sentence(position, status, :board)}"
    }
  </p>
}

view OverallStrip(bidders: Int, best: Best?, status: Status) {
  live accounts = Server.people.suppliers()  // All the cards share one call.

  if best is some(it) {
    <p class="strip" class.chasing={status is :closed} class.quiet={status is :open}>
      <span>
        <strong>{it.name}</strong>
        " "
        <DisabledMark account={@accounts?.get(it.supplier_id)} status={status}/>
        <small>"First of {bidders}"</small>
      </span>
      <strong class="cost">{dollars(it.cost)}</strong>
    </p>
  } else {
    <p class="strip quiet">"No bids"</p>
  }
}
