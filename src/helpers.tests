// The helpers that scenes share. cast.tests has their people, and `play`, in main.tests, starts the
// server for a scene.
//
// `Server.FILE.NAME(…)` makes the call that the page would. A client's `send` sends it and returns
// the result, or fails as it would on the page. `post_call` returns the whole reply.
import calls { CallError, CallErrorKind, Seen }
import test_tabs { BrowserTab, css }
import server/scenarios {
  Checkpoint, OutgoingCall, Reply, TestClient, anonymous, as_user, becomes_true, checkpoint,
  last_as_reply, wait,
}
import ../share/pricing { Days, Formula, Price, Terms }
import ./account
import ./audience { Audience }
import ./bidding { Position }
import ./board
import ./not_bidding
import ./order { Line, Posting, Status }
import ./orders { NewOrder }
import ./people
import ./questions { QuestionId }
import ./reset
import ./roles { Role }
import ./standings { Choice }
import ./trades

// Returns false if the call is refused in one of those ways. Any other failure fails the test.
pub fn works(refusals: [CallErrorKind], call: fn() fails CallError) -> Bool {
  call() catch e {
    expect refusals.has(e.kind)
    return false
  }

  true
}

// ## Accounts

// "Harlow Timber" is harlow@example.com.
pub fn address_of(name: Str) -> Text { "{name.cut(' ').0.lower_ascii()}@example.com" }

// The settings in `play` add an admin, who is `signed_in("admin")`.
pub fn signed_in(name: Str) -> TestClient {
  signing_in = Server.account.sign_in(address_of(name), "a-password")
  as_user(name).with_login(anonymous().post_call(signing_in))
}

pub fn joined(name: Str) -> TestClient {
  since = checkpoint()
  _ = post_join(name, none)
  as_user(name).with_login(post_join(name, mailed_code(name, since)))
}

pub fn post_join(name: Str, code: Text?) -> Reply {
  anonymous().post_call(Server.account.join(name, address_of(name), "a-password", code))
}

// Waits for their mail, and returns the code in its link. `name` gives their address, and
// `shown_as` lets them have the same name as someone else.
pub fn invite(
  sender: TestClient,
  name: Str,
  role: Role = :supplier,
  shown_as: Str? = none,
) -> Text {
  since = checkpoint()
  sender.send(Server.people.invite(shown_as else name, address_of(name), role))
  mailed_code(name, since)
}

// Chooses a password by a link's code. Returns false if the link is refused.
pub fn accepts(code: Str) -> Bool {
  works([:invalid], () => anonymous().send(Server.reset.set_password(code, "a-password")))
}

// Returns someone who has accepted the admin's invitation, and their account's id.
pub fn invited(name: Str, role: Role = :supplier, shown_as: Str? = none) -> (TestClient, Text) {
  ada = signed_in("admin")
  expect accepts(invite(ada, name, role, shown_as))
  (signed_in(name), id_of(ada, name))
}

pub fn id_of(staff: TestClient, name: Str) -> Text {
  everyone = staff.send(Server.people.list())
  copy (everyone.first_where(it => it.email == address_of(name)) else panic("not listed")).id
}

pub fn ids_of(staff: TestClient, names: List<Text>) -> List<Text> {
  names.map(name => id_of(staff, name))
}

pub fn set_enabled(staff: TestClient, name: Str, is_enabled: Bool) {
  staff.send(Server.people.set_disabled(id_of(staff, name), not is_enabled))
}

pub fn give_trade(staff: TestClient, name: Str, trade: Str) {
  staff.send(Server.trades.give(id_of(staff, name), trade))
}

// ## Orders

// A day of waiting costs $150, and a day of credit is worth $4.
pub fn framing_lumber() -> Posting {
  Posting {
    title: "Framing lumber",
    site: "Alder Street, lot 4",
    lines: [
      Line { id: 1, material: "2×6 studs, 10 ft", quantity: "640" },
      Line { id: 2, material: "OSB sheathing", quantity: "210 sheets" },
    ],
    notes: "Bring a forklift.",
    formula: Formula {
      waiting_rate: 150,
      credit_rate: 4,
      max_delivery_days: 21,
      max_credit_days: 60,
    },
  }
}

// Posts the order for framing lumber, and returns its number.
pub fn post_order(
  purchaser: TestClient,
  open_for: Duration = 2h,
  audience: Audience = :everyone,
) -> Int {
  deadline = Clock.now() + open_for
  purchaser.send(Server.orders.post(NewOrder { posting: framing_lumber(), deadline, audience }))
}

// Posts an order that asks only those suppliers, and returns its number.
pub fn post_for(purchaser: TestClient, names: List<Text>, open_for: Duration = 2h) -> Int {
  post_order(purchaser, open_for, :chosen(ids_of(purchaser, names)))
}

pub fn add_to(purchaser: TestClient, number: Int, names: List<Text>) {
  purchaser.send(Server.audience.add(number, ids_of(purchaser, names)))
}

pub fn take_off_from(purchaser: TestClient, number: Int, name: Str) {
  purchaser.send(Server.audience.take_off(number, id_of(purchaser, name)))
}

// Returns the numbers on someone's board, and then those in their past orders.
pub fn listed_for(client: TestClient) -> List<Int> {
  shown = client.send(Server.board.current())
  (shown.open + shown.closed + client.send(Server.board.past())).map(it => it.number)
}

pub fn status_of(client: TestClient, number: Int) -> Status {
  client.send(Server.orders.get(number)).status
}

// Takes an open order to that status. It's only awarded if the status says so, to `leader`.
pub fn bring_to(purchaser: TestClient, number: Int, status: Status, leader: Str) {
  deadline = purchaser.send(Server.orders.get(number)).deadline
  if status is :canceled {
    purchaser.send(Server.orders.cancel(number, "The job is off."))
  }

  if status is :closed | :awarded { wait(deadline + 2s - Clock.now()) }
  if status is :awarded { award_to(purchaser, number, leader) }
  expect status_of(purchaser, number) == status
}

// ## Bids and questions

// The order from `post_order` adds $150 for each day, and takes off $4 for each day of credit.
pub fn bid(supplier: TestClient, number: Int, price: Price, days: Days = 7, credit: Days = 30) {
  supplier.send(Server.bidding.offer(number, Terms {
    price,
    delivery_days: days,
    credit_days: credit,
  }))
}

pub fn positions(suppliers: [TestClient], number: Int) -> List<Position> {
  suppliers.map(supplier => supplier.send(Server.bidding.mine(number)).position)
}

pub fn say_no(supplier: TestClient, reason: Str = "", number: Int = 101) {
  supplier.send(Server.not_bidding.say(number, reason))
}

pub fn undo_no(supplier: TestClient, number: Int = 101) {
  supplier.send(Server.not_bidding.undo(number))
}

pub fn choice_of(purchaser: TestClient, number: Int, name: Str) -> Seen<Choice> {
  everyone = purchaser.send(Server.standings.of(number)).bidders
  Seen.of((everyone.first_where(it => it.name == name) else panic("they haven't bid")).choice)
}

pub fn award_to(purchaser: TestClient, number: Int, name: Str) {
  purchaser.send(Server.standings.award(choice_of(purchaser, number, name)))
}

pub fn first_question(client: TestClient, number: Int) -> QuestionId {
  copy client.send(Server.questions.list(number)).unanswered[0].id
}

// ## Mail

// Returns the code in the newest mail to them, which starts with that or with a link that ends in
// it.
pub fn mailed_code(name: Str, since: Checkpoint) -> Text {
  to_them: Text = "MAIL {address_of(name)}"
  expect becomes_true(20s, () => not since.outgoing_calls(to_them).is_empty())
  line = copy last_as_reply(since.outgoing_calls(to_them)).body.lines()[0]
  Text(line.cut('#').1 else line)
}

pub fn headlines(since: Checkpoint, name: Str) -> List<Text> {
  since.outgoing_calls("MAIL {address_of(name)}").map(sent => Text(sent.body.lines()[0]))
}

// Takes a step, and returns everyone who was mailed about it, in order of name, with the first line
// of each mail. Each has to be a notice about order 101.
pub fn mail_from(step: fn()) -> List<Text> {
  wait(5s)
  since = checkpoint()
  step()
  wait(5s)
  since.outgoing_calls("MAIL").sorted_by(recipient).map(sent => {
    expect_plain(sent)
    mailbox = recipient(sent).cut('@').0
    "{mailbox[..1].upper_ascii()}{mailbox[1..]}: {sent.body.lines()[0]}"
  })
}

// This is the address that the relay is given, whatever the mail's headers say.
fn recipient(sent: OutgoingCall) -> Text {
  ["MAIL", address, ..] = sent.text.words().list() else panic("a mail begins with its recipient")
  Text(address)
}

fn expect_plain(sent: OutgoingCall) {
  [headline, ..] = sent.body.lines() else panic("a mail has a first line")
  is_for_purchaser = headline is "A supplier has a question." | "Bidding has closed."
  page = if is_for_purchaser { "/standings" } else { "" }
  expect "{sent.header("subject")}." == "Order 101: {headline}"
  expect sent.body.lines()[1..]
    == ["", "Order 101: Framing lumber", "https://app.example/orders/101{page}"]
  expect sent.header("to") == recipient(sent)

  // It has nobody else's address.
  rest = sent.text.replace(sent.header("message-id"), "").replace(recipient(sent), "")
  expect not rest.replace("app@example.com", "").contains("@")
}

// ## The page

pub fn sign_in_by_form(tab: BrowserTab, name: Str, password: Str) {
  tab.type("Email", address_of(name))
  tab.type("Password", password)
  tab.click("Sign in")
}

pub fn type_terms(tab: BrowserTab, price: Str, days: Str, credit: Str) {
  tab.type("Price, delivered", price)
  tab.type("Delivery after the award", days)
  tab.type("Payment credit", credit)
}

pub fn sign(tab: BrowserTab) -> Text { tab.texts(css(".sign .wording")).join("") }

// Returns the count, and then a line for each supplier.
pub fn roster(tab: BrowserTab) -> List<Text> {
  rows = List.filled_by(tab.count(css(".asked tbody tr")), i => {
    tab.texts(css(".asked tbody tr:nth-child({i + 1}) .two-lines > *"))
  })

  tab.texts(css(".audience > p")) + rows.map(it => it.join(", "))
}
