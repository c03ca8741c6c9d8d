// No route saves a name that shows as nothing.
import json
import server/scenarios { TestClient, anonymous, stored_rows }
import ./helpers { invited, signed_in }
import ./main { play }
import ./trades

with scenarios

table Unseen       | text: Str {
  space            | " "
  wide_space       | "\u{3000}"
  line_break       | "\u{2028}"
  control          | "\u{1}"
  soft_hyphen      | "\u{ad}"
  zero_width_space | "\u{200b}"
  joiner           | "\u{200d}"
  direction_mark   | "\u{200f}"
  word_joiner      | "\u{2060}"
  blank_braille    | "\u{2800}"
  hangul_filler    | "\u{3164}"
  selector         | "\u{fe0f}"
  byte_order_mark  | "\u{feff}"
  annotation       | "\u{fff9}"
  tag              | "\u{e0041}"
}

type Padding = List<Unseen> where it.size <= 12

// The replies to giving a trade, inviting someone and joining. These are sent as JSON, since the
// page itself wouldn't send some of the names.
fn statuses(staff: TestClient, supplier_id: Str, name: Str) -> List<Int> {
  named: Text = `"name": ` + json.encode(Text(name))
  [
    staff.post_call(Server.trades.give(supplier_id, name)),
    staff.post(
      "/_calls/people/invite",
      `{` + named + `, "email": "bo@example.com", "role": "supplier"}`,
    ),
    anonymous().post(
      "/_calls/account/join",
      `{` + named + `, "email": "cy@example.com", "password": "a-password"}`,
    ),
  ].map(reply => reply.status())
}

test "a name is taken exactly when some of it can be seen" (before: Padding, after: Padding) {
  seen = each("x", "木", "🪵", "ب", "-")
  play(() => {
    (ada, (_, id)) = (signed_in("admin"), invited("Ann"))
    (start, end) =
      (before.map(it => Text(it.text)).join(""), after.map(it => Text(it.text)).join(""))
    for name in [start + end] + Unseen.all.map(it => Text(it.text)) {
      expect statuses(ada, id, name) == [400, 400, 400]
    }

    expect stored_rows("trades").is_empty() and stored_rows("names").size == 2
    expect statuses(ada, id, start + seen + end) == [200, 200, 200]
  })
}
