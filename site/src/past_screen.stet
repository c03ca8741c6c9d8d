// The orders that have been awarded or canceled.
import fields
import locale
import extra/data_table { DataTable }
import ../../share/limits { past_orders_shown }
import ../../share/pricing { Usd }
import ../../src/account
import ../../src/board { Summary }
import ./board_screen { address_of }
import ./layout { Shell }
import ./position_words { sentence }
import ./words { dollars }

data Row {
  number: Int,
  title: Text,
  site: Text,
  deadline: Moment,
  outcome: Text,
  has_won: Bool,
  cost: Usd?,
}

Row is fields.Fields

fn Row.new(order: Summary) -> Row {
  Summary { number, title, site, deadline, .. } = order
  cost = if order.status is :awarded and order.progress is :overall(_, best) {
    best?.cost
  } else {
    none
  }

  has_won = order.progress is :own(:won)
  Row { number, title, site, deadline, outcome: outcome(order), has_won, cost }
}

fn outcome(order: Summary) -> Text {
  if order.status is :canceled { return "Canceled" }
  match order.progress {
    :overall(_, best) => "Awarded to {best?.name else ""}"
    :own(position) => sentence(position, order.status, :past_orders)
  }
}

const columns = [
  data_table.column("number", "No.", width: 80),
  data_table.column("title", "Order", cell_class: "wrap card-top", also_shows: ["site"]),
  data_table.column("deadline", "Deadline", searchable: false),
  data_table.column("outcome", "Outcome", filter: true, cell_class: "wrap"),
  data_table.column("cost", "Adjusted cost"),
]

view PastScreen() at "/past" in Shell {
  live orders = await Server.board.past()
  live me = await Server.account.me()
  live rows = @orders.map(order => Row(order))
  live shown_columns = columns.filter(column => @me.is_purchaser or column.field != "cost")
  live table = data_table.table(@rows, row => "{row.number}", @shown_columns)

  <title>"Past orders"</title>
  <h1>"Past orders"</h1>
  if @orders.size == past_orders_shown {
    <p class="muted">"These are the latest {past_orders_shown.with_commas()}."</p>
  }
  <DataTable table={@table} label="Past orders" empty="No order has been awarded or canceled yet.">
    view cell(row, field) {
      match field {
        "number" => "{row.number}"
        "title" => {
          order = @orders.first_where(it => it.number == row.number) else return
          <div class="two-lines">
            <a class="row-link" href={address_of(order)}>{row.title}</a>
            <small>{row.site}</small>
          </div>
        }
        "deadline" => "{locale.moment_date(row.deadline)}"
        "outcome" => <span class.success={row.has_won}>{row.outcome}</span>
        else => if row.cost is some(cost) { "{dollars(cost)}" }
      }
    }
  </DataTable>
}
