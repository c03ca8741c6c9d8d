// Names and invitations.
part of rules

pub fn check_accounts(before: State, after: State, edit tx: Tx) {
  tx.guard_rule(
    "only a purchaser can set someone else's name",
    is_by_purchaser(tx) or after.names.all_changes(before.names, (id, _, _) => id == tx.user_id),
  )

  senders_named = tx.keeps_rule(
    "an invitation names whoever last sent it",
    after.invited_by.all_changes(before.invited_by, (_, _, next) => {
      next is none or next == tx.user_id
    }),
  )
  proved require senders_named

  tx.guard_rule(
    "an invitation's sender is kept for as long as its account is",
    after.invited_by.all_changes(before.invited_by, (id, _, next) => {
      next is not none or tx.members.get(id) is none
    }),
  )

  // This reads every row, since it's the accounts that change. Only a purchaser can change those,
  // so a bid needn't wait for it.
  tx.guard_rule(
    "an open invitation to be a purchaser or an admin is from an enabled admin",
    not is_by_purchaser(tx) or after.invited_by.all().to_list().all(((id, sender_id)) => {
      member = tx.members.get(id) else return true
      if not member.invited or member.role < Role.purchaser.rank() { return true }
      sender = tx.members.get(sender_id) else return false
      sender.role >= Role.admin.rank() and not sender.disabled
    }),
  )
}
