import test_server { TestRequest, TestResponse, text_response }
import test_tabs { css, open_tab, wait }

// In a scene the page and the server share one clock, so this stands in for a server whose date is
// years from the device's. It has one order, which closes 90 minutes and 30 seconds from its now.
type DistantServer {}

DistantServer is Server {
  fn handle(edit self, request: TestRequest) -> TestResponse? {
    body: Text = match request.path {
      "/_calls/account/me" => `{"name": "Ann", "role": "supplier", "is_purchaser": false}`
      "/_calls/board/time" => `"2040-01-01T10:00:00Z"`
      "/_calls/board/current" => board
      else => return none
    }

    TestResponse { ..text_response(200, body), headers: [("content-type", "application/json")] }
  }
}

const board = `{"may_post": false, "closed": [], "open": [` + order + `]}`

const order = `{"number": 101, "title": "Sand", "site": "Lot 4", "materials": 1, "status": "open", `
  + `"deadline": "2040-01-01T11:30:30Z", "progress": {"own": "no_bid"}}`

test "the countdown goes by the server's clock, and not the device's"
    with test_tabs, Server = DistantServer {} {
  expect open_tab("/").texts(css(".countdown")) == ["1h 30m left"]
}
