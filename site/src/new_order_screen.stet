// The form for posting an order, which may start as a copy of an earlier one.
import drafts
import editing { Draft }
import icons { Icon }
import router
import ../../share/pricing { Formula }
import ../../src/audience { Audience }
import ../../src/order { Posting }
import ../../src/orders { NewOrder, Template }
import ../../src/people { Person }
import ./layout { Field, Shell, UnitField }
import ./supplier_picker { SupplierPicker, can_be_asked }
import ./words { dollars }

view NewOrderScreen(like: Int? = none) at "/new-order" in Shell {
  live template = await Server.orders.template(like)
  live people = await Server.people.list()

  <title>"Post an order"</title>
  <header>
    <hgroup>
      <h1>"Post an order"</h1>
      <p>
        "Suppliers see it at once. After that, only the deadline and the chosen suppliers can be changed."
      </p>
    </hgroup>
  </header>
  <OrderForm template={@template} people={@people} like={like else 0} key={like else 0}/>
}

view OrderForm(template: Template?, people: List<Person>, like: Int) {
  var draft = Draft<NewOrder>.blank().preset((edit new) => fill_in(edit new, template, people))

  <form
    class="two-columns"
    edits={edit @draft}
    key={like}
    on.submit={
      number = await Server.orders.post(form)
      form.reset()
      router.push("/orders/{number}/standings")
    }
  >
    <div class="stack">
      <div class="card stack">
        <h2>"What you need"</h2>
        <Field label="Title" value={edit @draft.posting.title} required/>
        <Field label="Deliver to" value={edit @draft.posting.site} required/>
        <LineFields posting={edit @draft.posting}/>
        <label>
          "Notes for suppliers"
          <textarea rows="3" value={edit @draft.posting.notes}></textarea>
        </label>
      </div>
      <div class="card stack">
        <AudienceFields audience={edit @draft.audience} people={people}/>
      </div>
    </div>
    <div class="card stack">
      <h2>"How bids are compared"</h2>
      <FormulaFields formula={edit @draft.posting.formula}/>
      <Field label="Bidding ends" type="datetime-local" value={edit @draft.deadline} required/>
      <drafts.Autosave name="new order {like}"/>
      <button class="primary">"Post the order"</button>
    </div>
  </form>
}

fn fill_in(edit new: Draft<NewOrder>, template: Template?, people: [Person]) {
  if template is some(earlier) {
    new.posting.set(earlier.posting)
    enabled = Set.of(people.filter(can_be_asked).map(it => it.id))
    return new.audience.set(match earlier.audience {
      :everyone => :everyone
      :chosen(ids) => :chosen(ids.filter(id => enabled.has(id)))
    })
  }

  new.posting.lines.add().id.set(0)
  new.posting.formula.max_delivery_days.set(30)
  new.posting.formula.max_credit_days.set(60)
}

// Neither is picked at first, since an order that's posted for everyone can't be taken back.
view AudienceFields(edit audience: Draft<Audience>, people: List<Person>) {
  <h2>"Who is asked to bid"</h2>
  <fieldset class="row" aria-label="Who is asked to bid">
    <label>
      <input type="radio" name="who" value="everyone" checked={edit @audience}/> "Every supplier"
    </label>
    <label>
      <input type="radio" name="who" value="chosen" checked={edit @audience}/> "Chosen suppliers"
    </label>
  </fieldset>
  if @audience.chosen.is_on() {
    <SupplierPicker
      people={people}
      ticked={@audience.chosen.value() else []}
      on.change={@audience.set(:chosen(value))}
    />
  }
}

view LineFields(edit posting: Draft<Posting>) {
  <div class="lines" role="group" aria-label="Materials">
    <div class="line" aria-hidden="true"><span>"Material"</span> <span>"Quantity"</span></div>
    for i, line in @posting.lines {
      <div class="line">
        <div>
          <input aria-label="Material {i + 1}" value={edit @posting.lines[i].material} required/>
        </div>
        <div>
          <input
            aria-label="Quantity {i + 1}"
            placeholder="40 sheets"
            value={edit @posting.lines[i].quantity}
            required
          />
        </div>
        <button
          type="button"
          class="ghost icon"
          aria-label="Remove material {i + 1}"
          disabled={@posting.lines.size == 1}
          on.click={_ = @posting.lines.remove(i)}
        >
          <Icon name={icons.x}/>
        </button>
      </div>
    }
    <button
      type="button"
      class="small"
      on.click={@posting.lines.add().id.set(Random.below(1 << 50))}
    >
      <Icon name={icons.plus}/>
      "Add a material"
    </button>
  </div>
}

view FormulaFields(edit formula: Draft<Formula>) {
  <div class="pair">
    <UnitField label="A day of waiting costs" unit="$" value={edit @formula.waiting_rate}/>
    <UnitField label="Longest wait" unit="days" value={edit @formula.max_delivery_days}/>
    <UnitField label="A day of credit is worth" unit="$" value={edit @formula.credit_rate}/>
    <UnitField label="Most credit" unit="days" value={edit @formula.max_credit_days}/>
  </div>
  if @formula.value() is some(typed) {
    <p class="alert" role="status">
      "You'd pay up to {dollars(typed.waiting_rate * 7)} more to get it a week sooner, and up to {dollars(typed.credit_rate * 30)} more for 30 days of credit."
    </p>
  }
}
