// An invitation is an account that nobody has accepted yet. It stands until it's accepted or
// withdrawn, but one to be a purchaser or an admin stands only while whoever last sent it is an
// enabled admin. Otherwise an admin who is removed could come back by inviting a spare address.
//
// The routes are in people.stet.
import calls
import server/backend { Staff, Tx }
import server/members
import server/password_reset
import ./account { UserName }
import ./audience
import ./people
import ./roles
import ./roles { Role }
import ./state { database, State }
import ./trades

// One with no saved sender is to a supplier, or is from before senders were saved.
fn stands(db: State, tx: Tx, id: Str) -> Bool {
  guest = tx.members.get(id) else return true
  if not guest.invited or guest.role < Role.purchaser.rank() { return true }
  sender_id = db.invited_by.get(id) else return true
  tx.members.get(sender_id) is some(sender)
    and sender.role == Role.admin.rank()
    and not sender.disabled
}

pub data Invitation { name: UserName, email: Text, role: Role }

pub Invitation is backend.Change {
  fn save(self, staff: Staff, edit db: State, edit tx: Tx) {
    if @role.rank() > Role.supplier.rank() { roles.check_at_least(staff.role, :admin) }
    member = password_reset.invite(edit tx, @email, members.as_staff(staff), database)
    people.change_role(staff, edit tx, member.id, @role)
    db.names.put(member.id, @name)

    // A supplier can't be made a purchaser, but someone with no role yet can.
    if @role is not :supplier { db.invited_by.put(member.id, tx.user_id) }
  }
}

// Call this once someone has been given a role or disabled. It refuses the change if their own
// invitation wouldn't stand, and withdraws those that they sent which no longer do.
pub fn follow_change(staff: Staff, edit db: State, edit tx: Tx, id: Str) {
  if not stands(db, tx, id) {
    fail calls.forbidden("Their invitation isn't from an enabled admin, so invite them again.")
  }

  sent = db.invited_by.all().to_list().filter(((_, sender_id)) => sender_id == id)
  lapsed = sent.map(((guest_id, _)) => guest_id).filter(guest_id => not stands(db, tx, guest_id))
  withdraw(staff, edit db, edit tx, lapsed)
}

// Removes those accounts, which ends their links and frees their addresses, and then all that's
// saved about them.
pub fn withdraw(staff: Staff, edit db: State, edit tx: Tx, ids: [Text]) {
  for id in ids {
    members.withdraw_invitation(edit tx, id, members.as_staff(staff), database)
  }

  for id in ids {
    db.names.remove(id)
    db.invited_by.remove(id)
    audience.take_off_every_order(edit db, tx, id)
    trades.remove_all(edit db, id)
  }
}
