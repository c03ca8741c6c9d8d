// Each supplier's latest bid, and how it comes to its adjusted cost.
import calls { Seen }
import fields
import icons { Icon }
import extra/data_table
import widgets/menus
import widgets/relative_time { RelativeTime }
import ../../share/ordinals
import ../../share/pricing { Formula, Usd }
import ../../src/order { Status }
import ../../src/orders { Details }
import ../../src/people { Account, Accounts }
import ../../src/standings { Bidder }
import ./bidder_parts { DisabledMark, name_and_address }
import ./reason_dialog { ReasonDialog }
import ./words { days, dollars, terms_in_words }

// These are the values that the columns sort by.
data Row { id: Text, place: Int?, price: Usd, delivery: Int, credit: Int, cost: Usd }
Row is fields.Fields

fn Row.new(bidder: Bidder) -> Row {
  Row {
    id: bidder.choice.supplier_id,
    place: bidder.place,
    price: bidder.terms.price,
    delivery: bidder.terms.delivery_days,
    credit: bidder.terms.credit_days,
    cost: bidder.cost,
  }
}

const columns = [
  data_table.column("place", "Place and supplier", cell_class: "wrap"),
  data_table.column("price", "Price"),
  data_table.column("delivery", "Delivery"),
  data_table.column("credit", "Credit"),
  data_table.column("cost", "Adjusted cost"),
  data_table.actions_column("Actions"),
]

pub view StandingsTable(order: Details, bidders: List<Bidder>, accounts: Accounts) {
  // The bid as it was when the purchaser chose it, which the server compares with its own.
  var setting_aside: Bidder? = none
  live rows = bidders.map(bidder => Row(bidder))
  live table = data_table.table(@rows, row => row.id, columns, default_sort: "place")
  live best_cost = bidders.first_where(it => it.place == 1)?.cost

  <data_table.Table table={@table} label="Standings" class="standings" empty="Nobody has bid.">
    view cell(row, field) {
      bidder = bidders.first_where(it => it.choice.supplier_id == row.id) else return
      if field == "place" {
        <Supplier bidder={bidder} account={accounts.get(row.id)} status={order.status}/>
      } else if field != "actions" {
        <Figure
          bidder={bidder}
          field={field}
          formula={order.posting.formula}
          best_cost={@best_cost}
        />
      } else if order.status is :open | :closed {
        <BidMenu bidder={bidder} on.set_aside={@setting_aside = bidder}/>
      }
    }
  </data_table.Table>
  if @table.page_count > 1 { <data_table.Footer table={@table}/> }
  if @setting_aside is some(bidder) {
    // allow(unchecked-edit): the dialog shows this copy of the bid, which no refresh changes.
    <ReasonDialog
      title="Set aside the bid from {name_and_address(bidder, accounts)}?"
      detail="That's {terms_in_words(bidder.terms)}. It leaves the ranking until you put it back. They'll be shown your reason, so don't mention a rival."
      accept="Set it aside"
      on.accept={await Server.standings.set_aside(Seen.of(bidder.choice), value)}
      on.close={@setting_aside = none}
    />
  }
}

view Supplier(bidder: Bidder, account: Account?, status: Status) {
  <div class="supplier" class.muted={bidder.place is none}>
    <span class="plaque" class.leading={bidder.place == 1} class.quiet={bidder.place != 1}>
      if bidder.place is some(place) { "{ordinals.short(place)}" } else { "Out" }
    </span>
    <div class="two-lines">
      <span>
        <strong>{bidder.name}</strong> " " <DisabledMark account={account} status={status}/>
      </span>
      <span class="email">{account?.email else ""}</span>
      if bidder.choice.standing is :set_aside(reason) {
        <small>"Set aside: {reason}"</small>
      } else if bidder.steps.first() is some(latest) {
        <small>"Last bid " <RelativeTime at={latest.at} is_past={true}/></small>
      }
    </div>
  </div>
}

view Figure(bidder: Bidder, field: Str, formula: Formula, best_cost: Usd?) {
  live terms = bidder.terms

  <div class="two-lines figure" class.muted={bidder.place is none}>
    match field {
      "price" => <span>{dollars(@terms.price)}</span>
      "delivery" => {
        <span>{days(@terms.delivery_days)}</span>
        <small>"+ {dollars(formula.waiting_cost(@terms))}"</small>
      }
      "credit" => {
        <span>{days(@terms.credit_days)}</span>
        <small>"− {dollars(formula.credit_worth(@terms))}"</small>
      }
      else => {
        <strong>{dollars(bidder.cost)}</strong>
        if (bidder.place else 0) > 1 and best_cost is some(best) {
          <small>
            if bidder.cost == best {
              "level, but later"
            } else {
              "{dollars(bidder.cost - best)} behind"
            }
          </small>
        }
      }
    }
  </div>
}

view BidMenu(bidder: Bidder, on.set_aside) {
  live decision = calls.deciding_on(bidder.choice)

  <menus.Menu class="ghost icon" aria-label="Change the bid from {bidder.name}">
    view label() { <Icon name={icons.ellipsis}/> }
    if bidder.place is none {
      <menus.MenuItem on.click={await Server.standings.put_back(@decision.seen)}>
        "Put back in the ranking"
      </menus.MenuItem>
    } else {
      <menus.MenuItem on.click={on.set_aside()}>"Set aside…"</menus.MenuItem>
    }
  </menus.Menu>
}
