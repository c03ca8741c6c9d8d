// The purchasers' list of accounts. For anyone else the query is refused, and they get the error
// page.
import fields
import icons { Icon }
import extra/data_table { DataTable, Query }
import widgets/dialog
import widgets/menus
import widgets/toasts
import ../../src/account
import ../../src/people { Person }
import ../../src/roles { Role }
import ./layout { Field, Shell }
import ./trade_parts { TradesDialog, trades_among }

data Row { name: Text, email: Text, role: Role, person: Person }
Row is fields.Fields

const columns = [
  data_table.column("name", "Name", cell_class: "wrap", also_shows: ["email"]),
  data_table.column("role", "Role", filter: true),
  data_table.column("trades", "Trades", cell_class: "wrap", has_data: false),
  data_table.actions_column("Actions"),
]

view PeopleScreen() at "/people" in Shell {
  var query = Query {}
  var editing_id: Text? = none
  live everyone = await Server.people.list()
  live me = await Server.account.me()
  live waiting = @everyone.filter(person => person.role is :waiting and not person.is_disabled)
  live trades = trades_among(@everyone)
  live trade = @query.filter_value("trade")
  live shown = @everyone.filter(person => @trade == "" or person.trades.has(@trade))
  live rows = @shown.map(it => Row { name: it.name, email: it.email, role: it.role, person: it })
  live table = data_table.table(
    @rows,
    row => row.person.id,
    columns,
    @query,
    default_sort: "name",
    own_filters: ["trade"],
    on.query: @query = value,
  )

  <title>"People"</title>
  <header>
    <hgroup><h1>"People"</h1><p>"Only suppliers who are approved or invited can bid."</p></hgroup>
  </header>
  if not @waiting.is_empty() { <Newcomers people={@waiting}/> }
  <div class="two-columns">
    <div class="stack">
      <DataTable table={@table} label="People">
        view cell(row, field) {
          <PersonCell
            person={row.person}
            field={field}
            on.edit_trades={@editing_id = row.person.id}
          />
        }
        view filters() {
          <TradeFilter
            trades={@trades}
            chosen={@trade}
            on.change={@table.show(@query.with_filter_value("trade", value))}
          />
        }
      </DataTable>
    </div>
    <InviteForm is_admin={@me.role is :admin}/>
  </div>
  if @everyone.first_where(it => it.id == @editing_id) is some(supplier) {
    <TradesDialog supplier={supplier} in_use={@trades} on.close={@editing_id = none}/>
  }
}

// The chosen trade is still offered once nobody has it, so that the filter can be seen and cleared.
view TradeFilter(trades: List<Text>, chosen: Text, on.change: Text) {
  <select class="trade-filter" aria-label="Trade" value={chosen} on.change={on.change(value)}>
    <option value="">"Any trade"</option>
    for trade in trades { <option value={trade}>{trade}</option> }
    if chosen != "" and not trades.has(chosen) { <option value={chosen}>{chosen}</option> }
  </select>
}

view Newcomers(people: List<Person>) {
  <div class="card stack attention">
    <h2>"Waiting for approval"</h2>
    <p class="muted">"Check that each is a real firm, and doesn't have an account already."</p>
    <ul class="list">
      for person in people {
        <li tabindex="-1">
          <div>{person.name} <small>{person.email}</small></div>
          <button
            class="ghost"
            aria-label="Turn away {person.name}"
            on.click={await Server.people.set_disabled(person.id, true)}
          >
            "Turn away"
          </button>
          <button
            aria-label="Approve {person.name}"
            on.click={await Server.people.approve(person.id)}
          >
            "Approve as a supplier"
          </button>
        </li>
      }
    </ul>
  </div>
}

view PersonCell(person: Person, field: Str, on.edit_trades) {
  match field {
    "name" => <div class="two-lines">{person.name} <small>{person.email}</small></div>
    "role" => {
      <span class="row">
        {person.role.name}
        if person.is_invited { <span class="badge">"Invited"</span> }
        if person.is_disabled { <span class="badge danger">"Disabled"</span> }
      </span>
    }
    "trades" => <span class="trades">{person.trades.join(", ")}</span>
    else => if person.may_change {
      <PersonMenu person={person} on.edit_trades={on.edit_trades()}/>
    }
  }
}

view PersonMenu(person: Person, on.edit_trades) {
  action give(role: Role) {
    skip if running

    detail = if role is :supplier {
      "Suppliers mustn't see their rivals' bids, so they can never become purchasers."
    } else {
      "Purchasers and admins see every bid, so they can never become suppliers."
    }

    if await dialog.confirm("Make {person.name} {role.name}?", detail, accept: "Change role") {
      await Server.people.set_role(person.id, role)
    }
  }

  <menus.Menu class="ghost icon" aria-label="Change {person.email}">
    view label() { <Icon name={icons.ellipsis}/> }
    if person.role is :supplier {
      <menus.MenuItem on.click={on.edit_trades()}>"Trades…"</menus.MenuItem>
    }
    for role in person.other_roles key role {
      <menus.MenuItem on.click={give(role)}>"Make {role.name}"</menus.MenuItem>
    }
    <menus.MenuItem on.click={await Server.people.set_disabled(person.id, not person.is_disabled)}>
      if person.is_disabled { "Enable" } else { "Disable" }
    </menus.MenuItem>
    if person.is_invited {
      <menus.MenuItem on.click={await Server.people.withdraw(person.id)}>
        "Withdraw the invitation"
      </menus.MenuItem>
    }
  </menus.Menu>
}

view InviteForm(is_admin: Bool) {
  <form
    class="card"
    on.submit={
      await Server.people.invite(form)
      form.reset()
      toasts.show("The invitation is on its way.", kind: :success)
    }
  >
    <h2>"Invite someone"</h2>
    <Field label="Their name or company" name="name" required autocomplete="off"/>
    <Field label="Their email" name="email" type="email" required autocomplete="off"/>
    <label>
      "Their role"
      <select name="role">
        <option value="supplier">"supplier"</option>
        if is_admin {
          <option value="purchaser">"purchaser"</option>
          <option value="admin">"admin"</option>
        }
      </select>
    </label>
    if is_admin {
      <p class="muted">"An admin can demote or disable any other admin, including you."</p>
    }
    <button class="primary">"Invite"</button>
  </form>
}
