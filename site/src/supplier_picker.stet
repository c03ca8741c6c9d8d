// Ticks suppliers one at a time, or by the trade.
import icons { Icon }
import locale
import text_search
import widgets/combobox
import ../../src/people { Person }
import ./trade_parts { trades_among }

// Every row is drawn, so the search has to find any more than this.
const most_listed = 200

pub fn can_be_asked(person: Person) -> Bool { person.role is :supplier and not person.is_disabled }

// Someone who is ticked stays in the list even if they can no longer be asked, so that the
// purchaser sees that, and unticks them.
pub view SupplierPicker(people: List<Person>, ticked: List<Text>, on.change: List<Text>) {
  var search = ""

  // Those who are ticked come first, but a row doesn't move from under the finger that taps it.
  var tapped = Set<Text>()
  live is_ticked = Set.of(ticked)
  live by_id = Map.of(people, person => (person.id, person))
  live trades = trades_among(people.filter(can_be_asked))
  live found = matching(people, @search).filter(it => can_be_asked(it) or @is_ticked.has(it.id))
  live ids = (ticked.filter(id => not @by_id.has(id)) + @found.map(it => it.id)).sorted_by(
    id => @is_ticked.has(id) == @tapped.has(id)
  )

  fn toggle(id: Text) {
    if not @tapped.add(id) { _ = @tapped.swap_remove(id) }
    on.change(if @is_ticked.has(id) { ticked.filter(it => it != id) } else { ticked + [id] })
  }

  fn look_for(text: Str) {
    @search = text
    @tapped.clear()
  }

  fn tick_trade(trade: Str) {
    in_trade = people.filter(it => can_be_asked(it) and it.trades.has(trade)).map(it => it.id)
    look_for("")
    on.change(ticked + in_trade.filter(id => not @is_ticked.has(id)))
  }

  <div class="picker">
    if not @trades.is_empty() {
      <div class="row trades" role="group" aria-label="Tick a whole trade">
        <span class="muted" aria-hidden="true">"Tick a whole trade:"</span>
        for trade in @trades {
          <button type="button" class="small" on.click={tick_trade(trade)}>{trade}</button>
        }
      </div>
    }

    // Enter would otherwise send the form when the search has found nobody.
    <div on.keydown={if event.key == "Enter" { event.prevent_default() }}>
      <combobox.Combobox
        aria-label="Find a supplier"
        placeholder="Find by name or address"
        popup_label="Suppliers"
        mode={:always_open}
        text={@search}
        options={@ids[..min(@ids.size, most_listed)]}
        checked={ticked}
        on.input={look_for(value)}
        on.pick={toggle(value)}
      >
        view row(id) { <Candidate person={@by_id.get(id)}/> }
      </combobox.Combobox>
    </div>
    if @ids.size > most_listed {
      <small class="muted">
        "Search to find the other {(@ids.size - most_listed).with_commas()}."
      </small>
    }
    <div class="row">
      <strong role="status">"{ticked.size.with_noun("supplier", "suppliers")} ticked"</strong>
      <button
        type="button"
        class="ghost small end"
        disabled={ticked.is_empty()}
        on.click={
          @tapped.clear()
          on.change([])
        }
      >
        "Untick all"
      </button>
    </div>
  </div>
}

// They're in order of name.
fn matching(people: [Person], search: Str) -> List<Person> {
  words = search.words().list()
  var found =
    people.filter(it => words.all(word => text_search.contains("{it.name} {it.email}", word)))
  locale.sort_by(edit found, it => it.name)
  found
}

view Candidate(person: Person?) {
  <span class="tick" aria-hidden="true"><Icon name={icons.check}/></span>
  if person is some(it) {
    <div class="two-lines">
      <span>
        <span class="who">{it.name}</span>
        if it.is_invited { " " <span class="badge">"Invited"</span> }
        if it.is_disabled { " " <span class="badge danger">"Disabled"</span> }
      </span>
      <small>{([it.email] + it.trades).join(" · ")}</small>
    </div>
  } else {
    <span class="who">"Someone who no longer has an account"</span>
  }
}
