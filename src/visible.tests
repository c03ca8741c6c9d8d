// No route saves a name that shows as nothing. Other text only has to be more than blank.
import json
import server/scenarios { Reply, TestClient, anonymous, stored_rows }
import ./cast { Cast, cast_asking, four_suppliers }
import ./helpers { framing_lumber, invited, positions, say_no, signed_in }
import ./main { play }
import ./orders { NewOrder }
import ./trades

with scenarios

table Unseen       | text: Str {
  space            | " "
  wide_space       | "\u{3000}"
  line_break       | "\u{2028}"
  control          | "\u{1}"
  soft_hyphen      | "\u{ad}"
  zero_width_space | "\u{200b}"
  joiner           | "\u{200d}"
  direction_mark   | "\u{200f}"
  word_joiner      | "\u{2060}"
  blank_braille    | "\u{2800}"
  hangul_filler    | "\u{3164}"
  selector         | "\u{fe0f}"
  byte_order_mark  | "\u{feff}"
  annotation       | "\u{fff9}"
  tag              | "\u{e0041}"
}

type Padding = List<Unseen> where it.size <= 12

// The replies to giving a trade, inviting someone and joining. These are sent as JSON, since the
// page itself wouldn't send some of the names.
fn statuses(staff: TestClient, supplier_id: Str, name: Str) -> List<Int> {
  named: Text = `"name": ` + json.encode(Text(name))
  [
    staff.post_call(Server.trades.give(supplier_id, name)),
    staff.post(
      "/_calls/people/invite",
      `{` + named + `, "email": "bo@example.com", "role": "supplier"}`,
    ),
    anonymous().post(
      "/_calls/account/join",
      `{` + named + `, "email": "cy@example.com", "password": "a-password"}`,
    ),
  ].map(reply => reply.status())
}

test "a name is taken exactly when some of it can be seen" (before: Padding, after: Padding) {
  seen = each("x", "木", "🪵", "ب", "-")
  play(() => {
    (ada, (_, id)) = (signed_in("admin"), invited("Ann"))
    (start, end) =
      (before.map(it => Text(it.text)).join(""), after.map(it => Text(it.text)).join(""))
    for name in [start + end] + Unseen.all.map(it => Text(it.text)) {
      expect statuses(ada, id, name) == [400, 400, 400]
    }

    expect stored_rows("trades").is_empty() and stored_rows("names").size == 2
    expect statuses(ada, id, start + seen + end) == [200, 200, 200]
  })
}

fn post_titled(purchaser: TestClient, title: Str) -> Reply {
  new = NewOrder { posting: framing_lumber(), deadline: Clock.now() + 2h, audience: :everyone }
  body = purchaser.new_call(Server.orders.post(new)).body
  purchaser.post("/_calls/orders/post", body.replace("Framing lumber", title))
}

test "other text is blank if it's a zero-width space, but not if it's a soft hyphen" {
  play(() => {
    Cast { kim, birch, .. } = cast_asking(four_suppliers)
    refusal = post_titled(kim, "\u{200b}")
    expect refusal.status() == 400 and refusal.contains("Enter a title of up to 100 characters.")
    expect post_titled(kim, "\u{ad}").status() == 200
    expect kim.send(Server.orders.get(102)).posting.title == "\u{ad}"

    say_no(birch, "\u{ad}")
    expect positions([birch], 101) == [:not_bidding("\u{ad}")]
    say_no(birch, "\u{200b}")
    expect positions([birch], 101) == [:not_bidding(none)]
  })
}
