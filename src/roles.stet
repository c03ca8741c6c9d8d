// Each account has one role, which is saved as its rank (`user.role`). An export that takes `Staff`
// in place of `User` refuses anyone who is below a purchaser.
import calls

// Everyone who joins by themselves is `waiting`. If strangers could bid at once, a supplier could
// open a second account to feel out what their rivals have offered.
pub type Role = waiting | supplier | purchaser | admin

// The gap is for roles that are added later, since a saved rank can't change its meaning.
pub table Role.rank(self) -> Int {
  :waiting   => 0
  :supplier  => 1
  :purchaser => 2
  :admin     => 5
}

// The other claims go by these ranks, and would leave a role out if they were in another order.
claim 0 == Role.waiting.rank() < Role.supplier.rank() < Role.purchaser.rank() < Role.admin.rank()

// A purchaser sees every bid, so no account crosses from one side of the table to the other.
pub table Role.may_become(self, next: Role) -> Bool {
  :waiting   | :supplier or :purchaser or :admin => true
  :purchaser | :admin                            => true
  :admin     | :purchaser                        => true
  _          | _                                 => false
}

// However many changes follow one another, a supplier stays one, and so does a buyer.
claim every next: Role { not Role.supplier.may_become(next) }

claim every role: Role {
  every next: Role {
    if role.rank() >= Role.purchaser.rank() and role.may_become(next) {
      next.rank() >= Role.purchaser.rank()
    }
  }
}

pub fn with_rank(rank: Int) -> Role {
  Role.all.filter(role => role.rank() <= rank).max_by(role => role.rank()) else :waiting
}

pub fn check_at_least(rank: Int, least: Role) {
  if rank < least.rank() { fail calls.forbidden("You aren't allowed to do that.") }
}
