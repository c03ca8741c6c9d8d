// The first screen, which lists the orders.
import ../../src/board
import ./layout { Shell }

view BoardScreen() at "/" in Shell {
  live orders = await Server.board.list()

  <h1>"Orders"</h1>
  if @orders.is_empty() { <p class="empty">"No orders are open."</p> }
  <ul class="list">
    for order in @orders { <li>{order.title}</li> }
  </ul>
}
