// The first screen, which lists the orders.
import ../../src/board
import ./layout { Layout }

view BoardScreen() at "/" in Layout {
  live orders = await Server.board.list()

  <header>
    <h1>"Orders"</h1>
    <button on.click={Server.sign_out("/")}>"Sign out"</button>
  </header>
  if @orders.is_empty() { <p class="empty">"No orders are open."</p> }
  <ul class="list">
    for order in @orders { <li>{order.title}</li> }
  </ul>
}
