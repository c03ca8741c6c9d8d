// Who may see and do what. Queries and mutations get their rows from these functions, and don't
// test the user themselves.
import calls
import server/backend { Staff, User }
import ./order { Order }
import ./roles { Role }
import ./state { State }

// Suppliers and purchasers may all read every order.
fn check_is_approved(user: User) {
  if user.role < Role.supplier.rank() {
    fail calls.forbidden("You'll see the orders once a purchaser has approved your account.")
      .with_code("not_approved")
  }
}

pub fn orders(db: State, user: User) -> List<(Int, Order)> {
  check_is_approved(user)
  db.orders.all().to_list()
}

pub fn order(db: State, user: User, number: Int) -> Order {
  check_is_approved(user)
  db.orders.get(number) else fail calls.not_found("There's no order with that number.")
}

// Any purchaser may manage any order, so that one can cover for another.
pub fn order_to_manage(db: State, staff: Staff, number: Int) -> Order {
  order(db, User.of_staff(staff), number)
}
