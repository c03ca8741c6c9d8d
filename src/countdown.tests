// The countdown goes by the server's clock, whatever the device's does.
import test_server { every_time }
import test_tabs { BrowserTab, css }
import server/scenarios { wait }
import ../site/src/countdown { DeviceClock }
import ./bidding { positions, type_terms }
import ./main { play }
import ./not_bidding { four_asked }
import ./trades { Firms }
import ./orders

shared type WrongClock { fast_by: Duration = 0s }

WrongClock is DeviceClock {
  fn now(self) -> Moment { Clock.now() + @fast_by }
}

with scenarios, test_tabs, DeviceClock = WrongClock {}

const checking = "Checking the time"

fn shown_by(tab: BrowserTab) -> Text {
  [only] = tab.texts(css(".countdown")) else panic("one order is open")
  copy only
}

// Whether it's within five seconds, once that's rounded down. It has to be under an hour.
fn is_right(tab: BrowserTab, deadline: Moment) -> Bool {
  shown = shown_by(tab)
  var left = 0s
  for part in (shown.strip_suffix(" left") else return false).words() {
    count = part[..part.size - 1].to_int() else return false
    left += if part.ends_with("m") { 1m * count } else { 1s * count }
  }

  -6s < left - (deadline - Clock.now()) <= 5s
}

fn block_the_time(tab: BrowserTab) {
  tab.set_network(:lost_request(every_time), only: "board/time", optional: true)
}

test "each countdown is right soon after the device's clock is set back, or forward" {
  play(() => {
    Firms { kim, birch, .. } = four_asked(open_for: 20m)
    deadline = kim.send(Server.orders.get(101)).deadline
    DeviceClock.fast_by = 10m
    tabs = [
      birch.open_tab("/orders/101"), birch.open_tab("/"), kim.open_tab("/orders/101/standings"),
    ]
    tabs[0].type("Price, delivered", "17")
    for (left, fast_by) in [(19m, 0m), (18m, 1h)] {
      wait(deadline - left - Clock.now())
      for tab in tabs { expect is_right(tab, deadline) }
      DeviceClock.fast_by = fast_by
      wait(30s)
      for tab in tabs { expect is_right(tab, deadline) }
    }

    expect tabs[0].value("Price, delivered") == "17"
  })
}

test "a page that can't get the server's time says so, and takes a bid meanwhile" {
  play(() => {
    Firms { kim, birch, .. } = four_asked(open_for: 20m)
    deadline = kim.send(Server.orders.get(101)).deadline
    DeviceClock.fast_by = -10m
    (tab, opened_at) = (birch.open_tab("/"), Clock.now())
    block_the_time(tab)
    tab.visit("/orders/101")
    expect shown_by(tab) == checking and tab.is_visible("Deadline Mar 1, 2027, 9:20 AM")
    type_terms(tab, "17900", "7", "30")
    tab.click("Place bid")
    tab.click("Send the bid")
    expect positions([birch], 101) == [:place(1)]
    wait(opened_at + 40s - Clock.now())
    expect shown_by(tab) == checking
    tab.set_network(:ok)
    wait(30s)
    expect is_right(tab, deadline)
  })
}
