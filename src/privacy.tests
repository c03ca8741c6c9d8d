import server/scenarios { served_routes }
import ./helpers { invited, signed_in }
import ./main { play }

// `Query` and `Mutation` have a case for each of these.
const proved: List<Text> = [
  "account/me", "bidding/mine", "bidding/offer", "board/current", "board/past",
  "not_bidding/say", "not_bidding/undo", "orders/get", "questions/ask", "questions/list",
]

// These aren't given the State, apart from `join`, which only adds the newcomer's name. A route
// that takes `db` belongs in privacy.stet.
const left_to_tests: List<Text> = [
  "account/change_password", "account/join", "account/sign_in", "board/time", "live",
  "reset/send_link", "reset/set_password", "session", "sign_out",
]

// A route that takes `Staff` refuses everyone else before it reads their arguments.
test "the proofs cover every route that isn't only for purchasers" with scenarios {
  play(() => {
    _ = invited("Ann")
    var open_to_them = List<Text>()
    for (method, path) in served_routes() {
      if "{method} {path}" is "GET /*" | "GET /assets/*" | "GET /healthz" { continue }
      if signed_in("Ann").call(method, path, "not JSON").status() != 403 {
        open_to_them.push(path.strip_prefix("/_calls/") else path)
      }
    }

    expect open_to_them.sorted() == (proved + left_to_tests).sorted()
  })
}
