import test_tabs { css }
import server/scenarios { anonymous, kill, start, wait }
import ./helpers { framing_lumber, invited, joined, post_order, signed_in, status_of }
import ./main { play }

with scenarios

test "a supplier reads what a purchaser has posted, and a stranger can't" {
  play(() => {
    (pat, ann) = (invited("Pat", :purchaser).0, invited("Ann").0)
    expect [post_order(pat), post_order(pat)] == [101, 102]
    details = ann.send(Server.orders.get(101))
    expect details.posting == framing_lumber() and details.purchaser == "Pat"
    expect ann.send(Server.orders.get(103)) fails e and e.kind is :not_found
    expect joined("Mal").send(Server.orders.get(101)) fails e and e.kind is :forbidden
    expect anonymous().send(Server.orders.get(101)) fails e and e.kind is :signed_out
  })
}

test "a supplier can't post, extend or cancel an order" {
  play(() => {
    (number, ann) = (post_order(signed_in("admin")), invited("Ann").0)
    expect post_order(ann) fails e and e.kind is :forbidden
    expect ann.send(Server.orders.extend(number, Clock.now() + 9h)) fails e and e.kind is :forbidden
    expect ann.send(Server.orders.cancel(number, "Mine!")) fails e and e.kind is :forbidden
  })
}

test "a deadline has to be ahead, and within a year" {
  play(() => {
    ada = signed_in("admin")
    expect post_order(ada, open_for: -1m) fails e and e.message == "That time has already passed."
    expect post_order(ada, open_for: 400 * 24h) fails e and e.message.contains("within a year")
  })
}

test "an order closes at its extended deadline, and then can't be extended" {
  play(() => {
    ada = signed_in("admin")
    number = post_order(ada)
    expect ada.send(Server.orders.extend(number, Clock.now() + 1h)) fails e
      and e.message == "Choose a time after the current deadline."
    ada.send(Server.orders.extend(number, Clock.now() + 3h))
    wait(179m)
    expect status_of(ada, number) is :open
    wait(61s)
    expect status_of(ada, number) is :closed
    expect ada.send(Server.orders.extend(number, Clock.now() + 1h)) fails e
      and e.message.contains("Bidding has ended")
  })
}

test "an order closes even if the server was down at its deadline" {
  play(() => {
    ada = signed_in("admin")
    number = post_order(ada)
    kill()
    wait(3h)
    start([])
    wait(2s)
    expect status_of(ada, number) is :closed
  })
}

test "a cancellation is final, and everyone is shown why" {
  play(() => {
    ada = signed_in("admin")
    number = post_order(ada)
    ada.send(Server.orders.cancel(number, "The job is off."))
    expect ada.send(Server.orders.cancel(number, "Again")) fails e
      and e.message == "This order has already been canceled."
    wait(3h)
    details = invited("Ann").0.send(Server.orders.get(number))
    expect details.status is :canceled and details.cancel_reason == "The job is off."
  })
}

// ## Through the page

test "a purchaser fills in an order, and a supplier reads it" with test_tabs {
  play(() => {
    tab = signed_in("admin").open_tab("/new-order")
    tab.type("Title", "Rebar")
    tab.type("Deliver to", "Quarry Road")
    for i, material in ["#4 bar", "A mistake", "Tie wire"] {
      if i > 0 { tab.click("Add a material") }
      tab.type("Material {i + 1}", material)
      tab.type("Quantity {i + 1}", "{i + 2} tons")
    }

    tab.click("Remove material 2")
    tab.type("A day of waiting costs", "210")
    tab.type("A day of credit is worth", "2.50")
    tab.type("Longest wait", "14")
    tab.click("Every supplier")
    expect tab.has_text(
      css("form"),
      "$1,470.00 more to get it a week sooner, and up to $75.00 more",
    )

    tab.type("Bidding ends", "2027-02-27T12:00")
    tab.click("Post the order")
    expect tab.is_visible("That time has already passed.") and tab.value("Title") == "Rebar"
    tab.type("Bidding ends", "2027-03-03T12:30")
    tab.set_network(each(:ok, :lost_reply(1)))
    tab.click("Post the order")
    wait(10s)

    ann = invited("Ann").0
    expect ann.send(Server.orders.get(102)) fails e and e.kind is :not_found
    seen = ann.open_tab("/orders/101")
    expect seen.texts(css(".materials li > *")) == ["#4 bar", "2 tons", "Tie wire", "4 tons"]
    expect seen.texts(css(".rates dd"))
      == ["$210.00", "Deliver within 14 days", "$2.50", "Offer up to 60 days"]
    expect seen.texts(css(".countdown")) == ["2d 3h left"]
  })
}

test "a new order can start as a copy of an old one, but not for a supplier" with test_tabs {
  play(() => {
    ada = signed_in("admin")
    tab = ada.open_tab("/new-order?like={post_order(ada)}")
    tab.type("Bidding ends", "2027-03-09T12:00")
    tab.click("Post the order")
    expect ada.send(Server.orders.get(102)).posting == framing_lumber()
    expect not invited("Ann").0.open_tab("/new-order").is_visible("Post the order")
  })
}

test "the countdown runs out, and the order is then shown as closed" with test_tabs {
  play(() => {
    ada = signed_in("admin")
    tab = ada.open_tab("/orders/{post_order(ada, open_for: 5m)}")
    wait(100.5s)
    expect tab.texts(css(".countdown")) == ["3m 19s left"]
    wait(201s)
    expect tab.is_visible("Bidding closed") and tab.count(css(".countdown")) == 0
  })
}
