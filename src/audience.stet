// Which suppliers are asked to bid on an order.
import calls
import server/backend { Tx }
import ./account
import ./notices
import ./order { Asking }
import ./roles { Role }
import ./state { State }

// The chosen suppliers go by their ids.
pub type Audience = everyone | chosen(List<Text>)

// Refuses the whole request if anyone who would be added can't be asked.
pub fn ask(edit db: State, edit tx: Tx, number: Int, ids: [Text]) {
  refused = ids.filter(id => not db.asked.has((number, id)) and not can_be_asked(tx, id))
  if not refused.is_empty() {
    reasons = Set.of(refused.map(id => why_not(db, tx, id))).into_list()
    fail calls.invalid("Only enabled suppliers can be asked. {reasons.join(" ")}")
  }

  for id in ids {
    if db.asked.has((number, id)) { continue }
    db.asked.insert((number, id), Asking {})
    notices.tell(edit tx, id, :posted, number)
  }
}

fn can_be_asked(tx: Tx, id: Str) -> Bool {
  tx.members.get(id) is some(member) and member.role == Role.supplier.rank() and not member.disabled
}

// Names may repeat, so this gives the address too.
fn why_not(db: State, tx: Tx, id: Str) -> Text {
  member = tx.members.get(id) else return "Someone whom you chose no longer has an account."
  who: Text = "{account.name_of(db, id)} ({member.name})"
  if member.disabled { return "{who} is disabled." }
  if member.role == Role.waiting.rank() { return "{who} is waiting for approval." }
  "{who} isn't a supplier."
}
