// An order as a supplier sees it.
import ../../src/orders
import ./layout { Shell }
import ./order_parts { FormulaCard, MaterialsCard, OrderHeader }

view OrderScreen(number: Int) at "/orders/{number}" in Shell {
  live order = await Server.orders.get(number)

  <OrderHeader order={@order}/>
  <div class="two-columns">
    <div class="stack"><MaterialsCard posting={@order.posting}/></div>
    <div class="stack"><FormulaCard formula={@order.posting.formula}/></div>
  </div>
}
