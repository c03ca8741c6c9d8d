// The trades that purchasers give to suppliers.
import icons { Icon }
import locale
import text_search
import widgets/combobox
import widgets/dialog
import ../../src/people { Person }
import ../../src/trades

// The server gives everyone in a trade the same spelling.
pub fn trades_among(people: [Person]) -> List<Text> {
  var names = Set<Text>()
  for person in people {
    for trade in person.trades { names.add(trade) }
  }

  var sorted = names.into_list()
  locale.sort_by(edit sorted, name => name)
  sorted
}

// Each trade is saved as it's added or removed, so two purchasers can't undo each other's changes.
pub view TradesDialog(supplier: Person, in_use: List<Text>, on.close) {
  var typed = ""
  live suggestions = in_use.filter(it => {
    not supplier.trades.has(it) and text_search.contains(it, @typed.trim())
  })

  fn give(trade: Text) {
    await Server.trades.give(supplier.id, trade)
    @typed = ""
  }

  <dialog.Dialog aria-label="Trades of {supplier.name}" on.close={on.close()}>
    // allow(unchecked-edit): the field starts blank, and only adds a trade.
    <form key={supplier.id} on.submit={await give(form)}>
      <hgroup><h2>"Trades of {supplier.name}"</h2><p class="address">{supplier.email}</p></hgroup>
      if supplier.trades.is_empty() { <p class="muted">"They have no trade yet."</p> }
      <ul class="list given">
        for trade in supplier.trades {
          <li tabindex="-1">
            <div>{trade}</div>
            <button
              type="button"
              class="ghost icon"
              aria-label="Remove {trade}"
              on.click={await Server.trades.remove(supplier.id, trade)}
            >
              <Icon name={icons.x}/>
            </button>
          </li>
        }
      </ul>
      <div>
        <label>
          "Add a trade"
          <combobox.Combobox
            name="trade"
            placeholder="Lumber"
            autofocus
            text={@typed}
            options={@suggestions}
            no_options=""
            on.input={@typed = value}
            on.pick={await give(value)}
          >
            view row(trade) { {trade} }
          </combobox.Combobox>
        </label>
      </div>
      <footer>
        <button type="button" on.click={on.close()}>"Close"</button>
        <button class="primary">"Add"</button>
      </footer>
    </form>
  </dialog.Dialog>
}
