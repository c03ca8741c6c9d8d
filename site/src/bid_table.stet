// A list of bids, as a supplier sees their own and a purchaser sees everyone's.
import fields
import locale
import extra/data_table { Column }
import ../../share/pricing { Terms, Usd }
import ./words { days, dollars }

// No two rows of a list have the same `id`.
pub data BidRow {
  id: Int,
  name: Text,
  at: Moment,
  price: Usd,
  delivery: Int,
  credit: Int,
  cost: Usd,
}

pub BidRow is fields.Fields

pub fn BidRow.new(id: Int, at: Moment, terms: Terms, cost: Usd, name: Str = "") -> BidRow {
  Terms { price, delivery_days, credit_days } = terms
  BidRow { id, name, at, price, delivery: delivery_days, credit: credit_days, cost }
}

// A list begins with one of these.
pub const when_sent = data_table.column("at", "Sent", sortable: false)
pub const who_sent = data_table.column("name", "Supplier", sortable: false, cell_class: "wrap")

const figures: List<Column> = [
  data_table.column("price", "Price", sortable: false),
  data_table.column("delivery", "Delivery", sortable: false),
  data_table.column("credit", "Credit", sortable: false),
  data_table.column("cost", "Adjusted cost", sortable: false),
]

pub view BidTable(label: Str, first_column: Column, rows: List<BidRow>) {
  live columns = [first_column] + figures
  live table = data_table.table(rows, row => "{row.id}", @columns)

  <data_table.Table table={@table} label={label}>
    view cell(row, field) {
      match field {
        "at" => "{locale.date_time(row.at)}"
        "name" => <div class="two-lines">
          <span>{row.name}</span><small>{locale.date_time(row.at)}</small>
        </div>
        "price" => "{dollars(row.price)}"
        "delivery" => "{days(row.delivery)}"
        "credit" => "{days(row.credit)}"
        else => <strong>{dollars(row.cost)}</strong>
      }
    }
  </data_table.Table>
  if @table.page_count > 1 { <data_table.Footer table={@table}/> }
}
