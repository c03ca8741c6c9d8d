// The example in README.md, step by step.
import test_tabs { BrowserTab, css, open_tab }
import server/scenarios { checkpoint, wait }
import ./helpers { address_of, headlines, mailed_code, sign, sign_in_by_form, type_terms }
import ./main { catch_up, play }

// Returns their window, once they've opened the link and signed in.
fn bring_in(office: BrowserTab, name: Str) -> BrowserTab {
  since = checkpoint()
  office.type("Their name or company", name)
  office.type("Their email", address_of(name))
  office.click("Invite")
  tab = open_tab("/reset#{mailed_code(name, since)}", browser: name)
  tab.type("Password", "a-password")
  tab.click("Set password")
  tab.click("Sign in with it")
  sign_in_by_form(tab, name, "a-password")
  tab
}

fn send_bid(tab: BrowserTab, button: Str, cost: Str) {
  expect tab.texts(css(".total dd")) == [cost]
  tab.click(button)
  tab.click("Send the bid")
  wait(catch_up)
}

test "the example in README.md goes as it says" with scenarios, test_tabs {
  set_time_limit(2m)
  stays_on_standings = each(false, true)
  play(() => {
    office = open_tab("/")
    sign_in_by_form(office, "admin", "a-password")
    office.click("People")
    (harlow, birch) = (bring_in(office, "Harlow Timber"), bring_in(office, "Birch Supply"))

    office.click("Orders")
    office.click("Post an order")
    office.type("Title", "Framing lumber")
    office.type("Deliver to", "Alder Street")
    office.type("Material 1", "Studs")
    office.type("Quantity 1", "640")
    office.click("Every supplier")
    office.type("A day of waiting costs", "150")
    office.type("A day of credit is worth", "4")
    office.type("Bidding ends", "2027-03-01T09:05")
    office.click("Post the order")
    wait(catch_up)
    for tab in [harlow, birch] { tab.click("Framing lumber") }

    type_terms(harlow, "18000", "7", "30")
    send_bid(harlow, "Place bid", "$18,930.00")
    type_terms(birch, "17500", "14", "0")
    send_bid(birch, "Place bid", "$19,600.00")
    expect [harlow, birch].map(sign) == ["You are currently first", "You are currently second"]
    since = checkpoint()
    type_terms(birch, "17500", "10", "30")
    send_bid(birch, "Revise bid", "$18,880.00")
    expect [harlow, birch].map(sign) == ["You are currently second", "You are currently first"]
    expect headlines(since, "Harlow") == ["You're no longer first."]
    expect office.texts(css(".supplier strong")) == ["Birch Supply", "Harlow Timber"]
    expect office.is_visible("$50.00 behind")

    wait(5m)
    if stays_on_standings {
      office.click("Award the order")
      office.click("Award")
      expect office.has_text(css("body"), "has changed since you opened it")
    } else {
      office.click("Orders")
      expect office.is_visible("Ready to award")
      office.click("Framing lumber")
    }

    wait(1s)
    office.click("Award the order")
    expect office.is_visible("Award the order to Birch Supply (birch@example.com)?")
    office.click("Award")
    wait(catch_up)
    expect [harlow, birch].map(sign) == ["You finished second", "You have won"]
  })
}
