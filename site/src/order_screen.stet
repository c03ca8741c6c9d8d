// An order as a supplier sees it, with their place, their form and their earlier bids.
import ../../share/limits { offers_shown }
import ../../share/pricing { Formula }
import ../../src/bidding { MyBidding, MyOffer }
import ../../src/orders { Details }
import ../../src/questions
import ./bid_form { BidForm }
import ./bid_table { BidRow, BidTable, when_sent }
import ./layout { Shell }
import ./not_bidding_form { NotBiddingForm }
import ./order_parts { Cancellation, FormulaCard, MaterialsCard, OrderHeader }
import ./place_sign { PlaceSign }
import ./questions_card { SupplierQuestions }

view OrderScreen(number: Int) at "/orders/{number}" in Shell {
  live order = await Server.orders.get(number)
  live mine = await Server.bidding.mine(number)
  live questions = await Server.questions.list(number)

  <OrderHeader order={@order}/>
  <div class="two-columns" class.is-new={@mine.position is :no_bid | :not_bidding(_)}>
    <div class="stack">
      if @order.cancel_reason is some(reason) { <Cancellation reason={reason}/> }
      if @mine.is_supplier {
        <MyBid order={@order} mine={@mine}/>
      } else {
        <Preview number={number}/>
      }
    </div>
    <div class="stack brief">
      <FormulaCard formula={@order.posting.formula}/>
      <MaterialsCard posting={@order.posting}/>
    </div>
    if @mine.is_supplier {
      <div class="stack">
        <SupplierQuestions order={@order} questions={@questions}/>
        if not @mine.offers.is_empty() {
          <MyOffers offers={@mine.offers} formula={@order.posting.formula}/>
        }
      </div>
    }
  </div>
}

view MyBid(order: Details, mine: MyBidding) {
  if order.status is not :canceled {
    <PlaceSign position={mine.position} status={order.status}/>
  }
  if order.status is :open and mine.position is :no_bid | :not_bidding(_) | :place(_) {
    <BidForm
      number={order.number}
      formula={order.posting.formula}
      last={mine.offers.first()?.terms}
    />
  }
  if order.status is :open and mine.position is :no_bid | :not_bidding(_) {
    <NotBiddingForm number={order.number} position={mine.position}/>
  }
}

// A purchaser gets this in place of the form.
view Preview(number: Int) {
  <p class="alert">
    <span>
      "Suppliers bid here, and each is shown only their own place. "
      <a href="/orders/{number}/standings">"Go to the standings"</a>
    </span>
  </p>
}

view MyOffers(offers: List<MyOffer>, formula: Formula) {
  live rows = offers.map(offer => {
    cost = formula.adjusted_cost(offer.terms)
    BidRow(cost.units, offer.at, offer.terms, cost)  // No two of their bids have the same cost.
  })

  <div class="card stack">
    <h2>"Your bids"</h2>
    if offers.size == offers_shown {
      <p class="muted">"Only your latest {offers_shown} are shown."</p>
    }
    <BidTable label="Your bids" first_column={when_sent} rows={@rows}/>
  </div>
}
