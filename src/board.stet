// The lists of orders that people start from.
import server/backend { Now, User }
import ./access
import ./state { State }

pub data Summary { key number: Int, title: Text, site: Text, deadline: Moment }

export query list(user: User, db: State) -> List<Summary> {
  access.orders(db, user).map(((number, order)) => Summary {
    number,
    title: order.posting.title,
    site: order.posting.site,
    deadline: order.deadline,
  })
}

// The page counts down by this, in case the device's own clock is wrong.
export query time(_user: User, now: Now) -> Moment { now }
