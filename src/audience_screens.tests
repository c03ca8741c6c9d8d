// Choosing suppliers, and seeing who has answered, through the page.
import test_tabs { BrowserTab, css }
import server/scenarios { wait }
import ./audience { add_to, lumber_job, take_off_from }
import ./bidding { bid }
import ./main { catch_up, play }
import ./orders { post_order }
import ./people { set_enabled }
import ./standings { choice_of }
import ./trades { Firms }

with scenarios, test_tabs

// ## Who has answered

// Returns the count, and then a line for each supplier.
fn roster(tab: BrowserTab) -> List<Text> {
  rows = tab.texts(css(".asked tbody :is(.two-lines > *, .status)")).chunks(3)
  tab.texts(css(".audience > p")) + rows.map(it => it.join(", "))
}

test "the standings list who is asked, with those who haven't bid first, even after the award" {
  play(() => {
    Firms { kim, pat, harlow, coastal, .. } = lumber_job(open_for: 1m)
    bid(harlow, 101, 18_000)
    (office, board) = (kim.open_tab("/orders/101/standings"), coastal.open_tab("/"))
    expect roster(office)[0] == "1 of 2 have bid" and board.is_visible("No orders are open.")
    add_to(pat, 101, ["Coastal", "Birch"])
    wait(catch_up)
    expect board.texts(css(".card h3")) == ["Framing lumber"]
    bid(coastal, 101, 18_000)
    wait(catch_up)
    answered: List<Text> = [
      "2 of 3 have bid",
      "Birch, birch@example.com, No bid",
      "Coastal, coastal@example.com, Has bid",
      "Harlow, harlow@example.com, Has bid",
    ]

    expect roster(office) == answered
    kim.send(Server.standings.set_aside(choice_of(kim, 101, "Coastal"), "No."))
    wait(catch_up)
    expect roster(office) == answered

    set_enabled(kim, "Birch", false)
    wait(1m)
    expect roster(office)[1] == "Birch Disabled, birch@example.com, No bid"
    kim.send(Server.standings.award(choice_of(kim, 101, "Harlow")))
    wait(catch_up)
    expect roster(office) == answered and office.count(css(".audience td button")) == 0
  })
}

test "a purchaser takes someone off, whose open screens then lose the order" {
  play(() => {
    Firms { kim, harlow, birch, .. } = lumber_job()
    bid(birch, 101, 18_500)
    (order, board) = (harlow.open_tab("/orders/101"), harlow.open_tab("/"))
    office = kim.open_tab("/orders/101/standings")
    expect roster(office)[1..].map(it => Text(it.cut(',').0)) == ["Harlow", "Birch"]
    office.click("Take off birch@example.com")
    expect office.has_text(css("body"), "Birch has bid on this order, so they can't be taken off.")
    office.click("Take off harlow@example.com")
    expect roster(office) == ["1 of 1 have bid", "Birch, birch@example.com, Has bid"]
    wait(catch_up)
    expect board.is_visible("No orders are open.")
    expect order.screen() == harlow.open_tab("/orders/999").screen().replace("999", "101")
    expect not order.title().contains("Framing lumber")

    add_to(kim, 101, ["Harlow"])
    wait(catch_up)
    expect order.is_visible("Framing lumber") and board.is_visible("Framing lumber")
  })
}

test "the standings say if an order is for everyone, or for nobody" {
  play(() => {
    Firms { kim, harlow, .. } = lumber_job()
    for name in ["Harlow", "Birch"] { take_off_from(kim, 101, name) }
    expect roster(kim.open_tab("/orders/101/standings"))
      == ["Nobody is asked, so no supplier sees this order."]
    number = post_order(kim)
    expect roster(kim.open_tab("/orders/{number}/standings")) == ["Open to every supplier"]
    expect harlow.send(Server.audience.of(number)) fails e and e.kind is :forbidden
  })
}
