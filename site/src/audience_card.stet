// Who is asked to bid on an order, and how each has answered. Only purchasers see this.
import fields
import icons { Icon }
import extra/data_table
import widgets/dialog
import widgets/toasts
import ../../src/audience { Asked, Response, Roster }
import ../../src/orders { Details }
import ../../src/people { Accounts }
import ./bidder_parts { DisabledMark }
import ./supplier_picker { SupplierPicker }

pub view AudienceCard(order: Details, roster: Roster, accounts: Accounts) {
  var is_adding = false

  <div class="card stack audience">
    <div class="row">
      <h2>"Who is asked"</h2>
      if roster is :chosen(_) and order.status is :open {
        <button class="small end" on.click={@is_adding = true}>
          <Icon name={icons.plus}/>"Add suppliers"
        </button>
      }
    </div>
    match roster {
      :everyone(not_bidding) => {
        <p>"Open to every supplier"</p>
        if not not_bidding.is_empty() {
          <p><strong>"{not_bidding.size} not bidding"</strong></p>
          <AskedTable order={order} asked={not_bidding} accounts={accounts} may_take_off={false}/>
        }
      }
      :chosen([]) => <p>"Nobody is asked, so no supplier sees this order."</p>
      :chosen(asked) => {
        <p><strong>{tally(asked)}</strong></p>
        <AskedTable
          order={order}
          asked={asked}
          accounts={accounts}
          may_take_off={order.status is :open}
        />
      }
    }
  </div>
  if @is_adding and roster is :chosen(asked) {
    <AddDialog number={order.number} asked={asked} on.close={@is_adding = false}/>
  }
}

fn tally(asked: [Asked]) -> Text {
  have_bid: Text = "{asked.count(it => it.response is :has_bid)} of {asked.size} have bid"
  not_bidding = asked.count(it => it.response is :not_bidding(_))
  if not_bidding == 0 { have_bid } else { "{have_bid}, {not_bidding} not bidding" }
}

view AddDialog(number: Int, asked: List<Asked>, on.close) {
  var ticked = List<Text>()
  live people = Server.people.list()

  // Someone who is ticked stays in the list if another purchaser adds them meanwhile.
  live left_out = Set.of(asked.map(it => it.id)).difference(Set.of(@ticked))

  <dialog.Dialog aria-label="Add suppliers" on.close={on.close()}>
    <form
      on.submit={
        await Server.audience.add(number, @ticked)
        await on.close()
      }
    >
      <h2>"Add suppliers"</h2>
      <p class="muted">"They're mailed about the order, and have the same deadline."</p>
      if @people is some(everyone) {
        <SupplierPicker
          people={everyone.filter(it => not @left_out.has(it.id))}
          ticked={@ticked}
          on.change={@ticked = value}
        />
      }
      <footer>
        <button type="button" on.click={on.close()}>"Go back"</button>
        <button class="primary">"Ask them to bid"</button>
      </footer>
    </form>
  </dialog.Dialog>
}

// The table sorts these in this order. Those who haven't answered come first, so that the purchaser
// can ring them.
table Group   | label: Str {
  no_bid      | "No bid"
  not_bidding | "Not bidding"
  has_bid     | "Has bid"
}

table group_of(response: Response) -> Group {
  :no_bid         => :no_bid
  :not_bidding(_) => :not_bidding
  :has_bid        => :has_bid
}

data Row { id: Text, name: Text, email: Text, group: Group, reason: Text? }
Row is fields.Fields

const columns = [
  data_table.column("name", "Supplier", cell_class: "wrap"),
  data_table.column("group", "Bid", cell_class: "wrap"),
  data_table.actions_column("Actions", width: 96),
]

view AskedTable(order: Details, asked: List<Asked>, accounts: Accounts, may_take_off: Bool) {
  live rows = asked.map(it => Row {
    id: it.id,
    name: it.name,
    email: accounts.get(it.id)?.email else "",
    group: group_of(it.response),
    reason: if it.response is :not_bidding(reason) { reason } else { none },
  })

  live table = data_table.table(@rows, row => row.id, columns, default_sort: "group,name")

  fn take_off(row: Row) {
    await Server.audience.take_off(order.number, row.id)
    toasts.show("{row.name} has been taken off this order.")
  }

  <data_table.Table table={@table} label="Who is asked" class="asked">
    view cell(row, field) {
      match field {
        "name" => <div class="two-lines">
          <span>
            <strong>{row.name}</strong>
            " "
            <DisabledMark account={accounts.get(row.id)} status={order.status}/>
          </span>
          <small>{row.email}</small>
        </div>
        "group" => <div class="two-lines">
          <span
            class="status"
            class.success={row.group is :has_bid}
            class.warning={row.group is :not_bidding}
          >
            {row.group.label}
          </span>
          if row.reason is some(reason) { <small class="reason">{reason}</small> }
        </div>
        else => if may_take_off and row.group is not :has_bid {
          <button
            class="ghost small"
            aria-label="Take off {row.email}"
            on.click={await take_off(row)}
          >
            "Take off"
          </button>
        }
      }
    }
  </data_table.Table>
  if @table.page_count > 1 { <data_table.Footer table={@table}/> }
}
