// Names may repeat, so a purchaser tells bidders apart by their email addresses.
import test_tabs { css }
import server/scenarios { wait }
import ./bidding { bid }
import ./main { catch_up, play }
import ./people { invited }
import ./standings { Yard, yard }

with scenarios, test_tabs

test "a purchaser can tell two suppliers of one name apart, and no supplier gets an address" {
  play(() => {
    Yard { kim, harlow, birch, coastal, number, .. } = yard()
    namesake = invited("yard2", shown_as: "Birch Supply").0
    bid(namesake, number, 17_900)
    rivals = [harlow, birch, coastal, namesake].map(it => it.open_tab("/orders/{number}"))
    tab = kim.open_tab("/orders/{number}/standings")
    expect tab.texts(css(".supplier :is(.plaque, strong, .email)"))
        .chunks(3)
        .map(it => it.join(" "))
      == [
        "1st Birch Supply yard2@example.com",
        "2nd Harlow harlow@example.com",
        "3rd Birch Supply birch@example.com",
        "4th Coastal coastal@example.com",
      ]

    wait(1m + catch_up)
    expect tab.texts(css(".leader :is(.name, .email)"))
      == ["Birch Supply", "yard2@example.com", "$18,830.00"]
    tab.click(css(".standings tr:nth-child(3) button"))
    tab.click("Set aside…")
    expect tab.is_visible("Set aside the bid from Birch Supply (birch@example.com)?")
    tab.click("Go back")
    tab.click("Award the order")
    expect tab.is_visible("Award the order to Birch Supply (yard2@example.com)?")
    tab.click("Award")
    wait(catch_up)
    expect rivals[3].has_text(css(".sign"), "The order is yours")
    for rival in rivals {
      rival.click("Past orders")
      expect not rival.received_text().contains("@example.com")
    }
  })
}
