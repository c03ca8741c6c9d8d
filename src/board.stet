// The lists of orders that people start from.
import server/backend { User }
import ./access
import ./state { State }

pub data Summary { key number: Int, title: Text, site: Text, deadline: Moment }

export query list(user: User, db: State) -> List<Summary> {
  access.orders(db, user).map(((number, order)) => Summary {
    number,
    title: order.posting.title,
    site: order.posting.site,
    deadline: order.deadline,
  })
}
