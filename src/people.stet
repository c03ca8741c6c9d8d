// What purchasers and admins do to other people's accounts. Each can change those of a lower rank,
// and admins can also demote or disable each other. Nobody can change their own, so an admin is
// always left.
//
// Nothing here sets a password or an address, since whoever can do that can sign in as anyone, and
// read what's private to them. People choose their own passwords, by a link that's mailed to them.
import calls
import fields
import server/backend { After, Staff, Tx }
import server/members
import ./account
import ./account { UserName }
import ./account_mail
import ./invitations { Invitation }
import ./roles
import ./roles { Role }
import ./state { database, State }
import ./trades

// If the role went to whoever joined first, a stranger could take over a new server. If no admin
// can sign in, a new ADMIN_EMAIL adds another, who can then disable the old ones.
pub fn add_first_admin() {
  members.add_admin_from_env_with(
    "ADMIN_EMAIL",
    "ADMIN_PASSWORD",
    database,
    Role.admin.rank(),
    (draft, admin) => { draft.state.names.insert(admin.id, "Admin") },
  )
}

pub data Person {
  key id: Text,
  name: Text,
  email: Text,
  role: Role,
  trades: List<Text>,
  is_invited: Bool,
  is_disabled: Bool,
  may_change: Bool,
  other_roles: List<Role>,  // those that the caller may give them
}

pub Person is fields.Fields

export query list(staff: Staff) -> List<Person> {
  database.members().list().items.map(member => Person {
    id: member.id,
    name: account.name_of(database.state(), member.id),
    email: member.name,
    role: roles.with_rank(member.role),
    trades: trades.of(database.state(), member.id),
    is_invited: member.invited,
    is_disabled: member.disabled,
    may_change: member.role < staff.role
      or (member.role == staff.role and staff.role >= Role.admin.rank() and member.id != staff.id),
    other_roles: Role.all.filter(role => {
      staff.role >= Role.admin.rank() and roles.with_rank(member.role).may_become(role)
    }),
  })
}

pub data Account { email: Text, is_disabled: Bool }

// By user id.
pub type Accounts = Map<Text, Account>

// The page shows these beside the bids. They're a query of their own because one that takes the
// State can't read the members, and one that doesn't is only followed every two seconds.
export query suppliers(_: Staff) -> Accounts {
  found = database.members().list().items.filter(member => member.role == Role.supplier.rank())
  Map.of(found, member => (member.id, Account { email: member.name, is_disabled: member.disabled }))
}

export query waiting_count(_: Staff) -> Int {
  everyone = database.members().list().items
  everyone.count(member => member.role == Role.waiting.rank() and not member.disabled)
}

// Adds a member, and mails them a link. Until they've used it, inviting them again sends a new one.
// Checking the mail settings needs a port, which a transaction can't use. So this returns `After`,
// and Invitation's `save` is the transaction.
export mutation invite(_: Staff, name: UserName, email: Text, role: Role) -> After<Invitation, ()> {
  account.check_name(name)
  account_mail.check_can_send()
  After(Invitation { name, email, role })
}

// Removes someone who hasn't accepted.
export mutation withdraw(staff: Staff, edit db: State, edit tx: Tx, id: Text) {
  invitations.withdraw(staff, edit db, edit tx, [id])
}

// Lets someone who has joined see the orders and bid on them.
export mutation approve(staff: Staff, edit _db: State, edit tx: Tx, id: Text) {
  change_role(staff, edit tx, id, :supplier)
}

export mutation set_role(staff: Staff, edit db: State, edit tx: Tx, id: Text, role: Role) {
  roles.check_at_least(staff.role, :admin)
  change_role(staff, edit tx, id, role)
  invitations.follow_change(staff, edit db, edit tx, id)
}

pub fn change_role(staff: Staff, edit tx: Tx, id: Str, role: Role) {
  // Only an admin appoints a purchaser or another admin.
  proved require role.rank() < Role.purchaser.rank() or staff.role >= Role.admin.rank()
  claim before members.set_role(_, member_id, rank, _, _) {
    member_id == id and rank == role.rank()
  }

  // An account that has a side keeps it. main.stet has a claim that nothing else changes a role.
  claim before members.set_role(_, member_id, rank, _, _) {
    (old tx).members.get(member_id) is some(it)
      and (it.role < Role.supplier.rank()
        or (it.role >= Role.purchaser.rank() and rank >= Role.purchaser.rank()))
  }

  // Nobody who is turned away gets a role.
  claim before members.set_role(_, member_id, _, _, _) {
    (old tx).members.get(member_id) is some(it)
      and (it.role >= Role.supplier.rank() or not it.disabled)
  }

  member = tx.members.get(id) else fail calls.not_found("That account no longer exists.")
  current = roles.with_rank(member.role)
  if current is :waiting and member.disabled {
    fail calls.forbidden("{member.name} has been turned away, and must be enabled first.")
  }

  if current == role { return }
  if not current.may_become(role) {
    fail calls.forbidden(
      "Suppliers and purchasers can't change sides. Disable the account instead."
    )
  }

  members.set_role(edit tx, id, role.rank(), members.as_staff(staff), database)
}

// For someone who has left. They're signed out and can't sign in, and their rows stay.
export mutation set_disabled(
  staff: Staff,
  edit db: State,
  edit tx: Tx,
  id: Text,
  is_disabled: Bool,
) {
  if is_disabled {
    members.disable(edit tx, id, members.as_staff(staff), database)
    invitations.follow_change(staff, edit db, edit tx, id)
  } else {
    members.enable(edit tx, id, members.as_staff(staff), database)
  }
}
