// An order as a purchaser sees it, with every bid and what can be done about them.
import calls
import icons { Icon }
import locale
import widgets/dialog
import ../../src/audience
import ../../src/orders { Details }
import ../../src/people { Accounts }
import ../../src/questions
import ../../src/standings { Bidder, Standings }
import ./audience_card { AudienceCard }
import ./bidder_parts { DisabledMark, name_and_address }
import ./bid_history { BidChart, BidRecord }
import ./layout { Shell }
import ./order_actions { OrderActions }
import ./order_parts { Cancellation, FormulaCard, MaterialsCard, OrderHeader }
import ./questions_card { PurchaserQuestions }
import ./standings_table { StandingsTable }
import ./words { dollars, terms_in_words }

view StandingsScreen(number: Int) at "/orders/{number}/standings" in Shell {
  live order = await Server.orders.get(number)
  live standings = await Server.standings.of(number)
  live roster = await Server.audience.of(number)
  live accounts = await Server.people.suppliers()
  live questions = await Server.questions.list(number)

  <OrderHeader order={@order}><OrderActions order={@order}/></OrderHeader>
  if @order.cancel_reason is some(reason) {
    <Cancellation reason={reason}/>
  } else if @standings.bidders.first() is some(best) and best.place == 1 {
    <Leader order={@order} best={best} standings={@standings} accounts={@accounts}/>
  } else if @order.status is :closed {
    <p class="alert warning">
      "Bidding has closed with no bid to award. You can cancel this order, and post it again."
    </p>
  }
  <div class="card stack">
    <h2>"Standings"</h2>
    <StandingsTable order={@order} bidders={@standings.bidders} accounts={@accounts}/>
  </div>
  <div class="two-columns">
    <div class="stack">
      <PurchaserQuestions order={@order} questions={@questions}/>
      <AudienceCard order={@order} roster={@roster} accounts={@accounts}/>
      <BidChart bidders={@standings.bidders}/>
      if not @standings.bidders.is_empty() { <BidRecord bidders={@standings.bidders}/> }
    </div>
    <div class="stack">
      <FormulaCard formula={@order.posting.formula}/>
      <MaterialsCard posting={@order.posting}/>
    </div>
  </div>
}

view Leader(order: Details, best: Bidder, standings: Standings, accounts: Accounts) {
  live decision = calls.deciding_on(best.choice)
  live account = accounts.get(best.choice.supplier_id)

  action award() {
    skip if running

    title = "Award the order to {name_and_address(best, accounts)}?"
    detail = "That's {terms_in_words(best.terms)}. An award is final."
    if await dialog.confirm(title, detail, accept: "Award") {
      await Server.standings.award(@decision.seen)
    }
  }

  <div
    class="leader"
    class.quiet={order.status is :open}
    class.chasing={order.status is :closed}
    class.leading={best.choice.standing is :won}
  >
    <div>
      <p class="eyebrow">
        match order.status {
          :open => "Currently first"
          :awarded => "Awarded to"
          else => "Finished first"
        }
      </p>
      <p class="row">
        <span class="name">{best.name}</span>
        <DisabledMark account={@account} status={order.status}/>
      </p>
      <p class="email">{@account?.email else ""}</p>
      <p class="terms">"{terms_in_words(best.terms)}."</p>
      if comparison(best, standings.bidders, accounts) is some(sentence) {
        <p class="comparison">{sentence}</p>
      }
      if standings.decided is some(it) { <p>"Awarded by {it.by} on {locale.date_time(it.at)}."</p> }
    </div>
    <div class="figure">
      <p class="eyebrow">"Adjusted cost"</p>
      <p class="name">{dollars(best.cost)}</p>
      if order.status is :closed {
        <button class="primary" on.click={award()}>
          <Icon name={icons.gavel}/>"Award the order"
        </button>
      }
    </div>
  </div>
}

// Says why the leader is in front, if someone else's price is lower.
fn comparison(best: Bidder, bidders: [Bidder], accounts: Accounts) -> Text? {
  cheapest = try bidders.filter(it => it.place is not none).min_by(it => it.terms.price)
  if cheapest.terms.price == best.terms.price { return none }
  outcome = if cheapest.cost == best.cost {
    "comes out level after waiting and credit, and got there later"
  } else {
    "comes out {dollars(cheapest.cost - best.cost)} higher after waiting and credit"
  }

  rival = name_and_address(cheapest, accounts)
  "{rival} asks {dollars(best.terms.price - cheapest.terms.price)} less, but {outcome}."
}
