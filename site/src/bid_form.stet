// The form for a first bid or a revision. It works out the adjusted cost as the supplier types.
import editing { Draft }
import widgets/dialog
import widgets/toasts
import ../../share/pricing { Formula, Terms }
import ../../src/bidding
import ./layout { UnitField }
import ./words { days, dollars, terms_in_words }

pub view BidForm(number: Int, formula: Formula, last: Terms?) {
  var draft = Draft<Terms>.blank().preset((edit new) => if last is some(terms) { new.set(terms) })
  live is_refused = @draft.value() is some(terms) and formula.refusal(last, terms) is not none

  // Returns false if the supplier thinks again.
  fn send(terms: Terms) -> Bool {
    question = "Bid {terms_in_words(terms)}?"
    if not await dialog.confirm(question, warning(last, terms), accept: "Send the bid") {
      return false
    }

    await Server.bidding.offer(number, terms)
    toasts.show("Your bid is in.", kind: :success)
    true
  }

  <form
    class="card"
    edits={edit @draft}
    key={number}
    on.submit={if await send(form) { form.reset() }}
  >
    <h2>
      if last is none { "Make your bid" } else { "Improve your bid" }
    </h2>
    <div class="bid">
      <div class="fields">
        <UnitField label="Price, delivered" unit="$" value={edit @draft.price}/>
        <UnitField label="Delivery after the award" unit="days" value={edit @draft.delivery_days}/>
        <UnitField label="Payment credit" unit="days" value={edit @draft.credit_days}/>
      </div>
      <div class="working">
        if @draft.value() is some(terms) {
          <Receipt formula={formula} terms={terms}/>
          <Verdict formula={formula} last={last} terms={terms}/>
        } else {
          <p class="muted">"Fill in all three to see your adjusted cost."</p>
        }
        <button class="primary" disabled={@is_refused}>
          if last is none { "Place bid" } else { "Revise bid" }
        </button>
      </div>
    </div>
  </form>
}

// A dropped digit can't be put right afterward, so a steep cut gets a second look.
fn warning(last: Terms?, terms: Terms) -> Text {
  binding = "You can't withdraw a bid, or raise its adjusted cost."
  if last is some(earlier) and terms.price * 4 <= earlier.price * 3 {
    return "Check the price, which is far below your last one of {dollars(earlier.price)}. {binding}"
  }

  binding
}

view Receipt(formula: Formula, terms: Terms) {
  <dl class="receipt">
    <div><dt>"Price"</dt><dd>{dollars(terms.price)}</dd></div>
    <div>
      <dt>"{days(terms.delivery_days)} of waiting"</dt>
      <dd>"+ {dollars(formula.waiting_cost(terms))}"</dd>
    </div>
    <div>
      <dt>"{days(terms.credit_days)} of credit"</dt>
      <dd>"− {dollars(formula.credit_worth(terms))}"</dd>
    </div>
    <div class="total">
      <dt>"Adjusted cost"</dt><dd>{dollars(formula.adjusted_cost(terms))}</dd>
    </div>
  </dl>
}

view Verdict(formula: Formula, last: Terms?, terms: Terms) {
  live refusal = formula.refusal(last, terms)
  live is_unchanged = last == terms

  <p
    class="verdict"
    class.muted={@is_unchanged}
    class.danger={@refusal is not none and not @is_unchanged}
    class.success={@refusal is none}
  >
    match (@refusal, last) {
      _ if @is_unchanged => "This is your current bid. Change any of the three."
      (
        some(:not_lower),
        some(earlier),
      ) => "It has to be below your last bid's {dollars(formula.adjusted_cost(earlier))}."
      (some(other), _) => "{formula.explain(other)}"
      (
        none,
        some(earlier),
      ) => "That's {dollars(formula.adjusted_cost(earlier) - formula.adjusted_cost(terms))} below your last bid."
      (none, none) => "This is the figure that you'll be ranked by."
    }
  </p>
}
