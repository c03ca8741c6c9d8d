// A page follows its queries by a request that the server holds until a result changes. Anyone can
// send that for any query, so when it's answered mustn't give a rival away.
import tasks
import server/scenarios { TestClient, served_routes, wait }
import ./cast { Cast, cast_asking, four_suppliers }
import ./helpers {
  add_to, bid, give_trade, id_of, invited, post_for, post_order, say_no, set_enabled, signed_in,
  take_off_from, undo_no,
}
import ./main { play }
import ./orders
import ./questions

with scenarios

// Each of `queries` is a path, its arguments and the hash of its last result, as a page sends them.
data Follower { client: TestClient, id: Text, queries: List<Text> = [], stamp: Text = "none" }

// Returns the news of each query: "204" if it's unchanged, or else its status, hash and result.
fn Follower.poll(edit self, longest: Duration) -> List<Text> {
  reply = @client
    .with_header("stet-owner", @id)
    .with_header("stet-queries", @queries.join(","))
    .with_header("stet-stamp", @stamp)
    .with_header("prefer", "wait={longest.ms() / 1_000}")
    .post("/_calls/live", "")
  parts = reply.body.split('\x1e').list()
  @stamp = parts[0]
  parts[1..].map(part => Text(part))
}

// Tries every route, with no arguments and with order 101, so that a new query is followed too.
fn follow_everything(client: TestClient, id: Str) -> Follower {
  var queries = List<Text>()
  for (_, path) in served_routes() {
    for arguments in ["%7B%7D", "%7B%22number%22%3A101%7D"] {
      query: Text = "{path.replace("/", "%2F")} {arguments}"
      var trial = Follower { client, id, queries: ["{query} {"0".repeat(32)}"] }
      if trial.poll(0s).join("").words().list() is ["200", hash, ..] {
        queries.push("{query} {hash}")
      }
    }
  }

  var follower = Follower { client, id, queries }
  _ = follower.poll(0s)
  follower
}

// Returns how many seconds the server held the request, if `step` was taken during the fourth.
fn seconds_held(edit follower: Follower, step: fn()) -> Int {
  began = Clock.now()
  (answered, _) = tasks.all(
    () => {
      _ = follower.poll(10s)
      Clock.now()
    },
    () => {
      wait(3.3s)
      step()
    },
  )

  (answered - began).ms() / 1_000
}

test "a supplier who follows every query hears nothing of a rival until their own place changes" {
  play(() => {
    (ada, (ann, ann_id), (bo, _)) = (signed_in("admin"), invited("Ann"), invited("Bo"))
    number = post_order(ada)
    bid(ann, number, 9_000)
    var follower = follow_everything(ann, ann_id)
    expect seconds_held(edit follower, () => bid(bo, number, 9_900)) == 10
    expect seconds_held(edit follower, () => bid(bo, number, 9_000)) == 10
    expect seconds_held(edit follower, () => bo.send(Server.questions.ask(number, "Why?"))) == 10
    expect seconds_held(edit follower, () => bid(bo, number, 8_999)) == 3

    follower = follow_everything(ann, ann_id)
    expect seconds_held(edit follower, () => bid(bo, number, 5_000)) == 10
    expect seconds_held(edit follower, () => set_enabled(ada, "Bo", false)) == 10
  })
}

test "a supplier who follows every query hears nothing of who else is asked, or of other orders" {
  play(() => {
    Cast { kim, harlow, dale, .. } = cast_asking(["Harlow", "Birch"])
    id = id_of(kim, "Harlow")
    var follower = follow_everything(harlow, id)
    expect seconds_held(edit follower, () => add_to(kim, 101, ["Coastal", "Harlow"])) == 10
    expect seconds_held(edit follower, () => take_off_from(kim, 101, "Birch")) == 10
    expect seconds_held(edit follower, () => give_trade(kim, "Harlow", "Paint")) == 10
    expect seconds_held(edit follower, () => bid(dale, post_for(kim, ["Dale"]), 900)) == 10
    expect seconds_held(edit follower, () => take_off_from(kim, 101, "Harlow")) == 3

    follower = follow_everything(harlow, id)
    expect seconds_held(edit follower, () => kim.send(Server.orders.cancel(101, "It's off."))) == 10
    expect seconds_held(edit follower, () => add_to(kim, 102, ["Harlow"])) == 3
  })
}

test "a supplier who follows every query hears nothing when a rival isn't bidding" {
  name = each("Harlow", "Dale")
  play(() => {
    Cast { kim, harlow, birch, .. } = cast_asking(four_suppliers)
    bid(harlow, 101, 18_000)
    var follower = follow_everything(signed_in(name), id_of(kim, name))
    expect seconds_held(edit follower, () => say_no(birch, "No truck")) == 10
    expect seconds_held(edit follower, () => say_no(birch, "No driver")) == 10
    expect seconds_held(edit follower, () => undo_no(birch)) == 10

    follower = follow_everything(birch, id_of(kim, "Birch"))
    expect seconds_held(edit follower, () => say_no(birch)) == 3
  })
}
