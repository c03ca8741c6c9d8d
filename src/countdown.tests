// The countdown goes by the server's clock, whatever the device's does.
import test_server { every_time }
import test_tabs { BrowserTab, css }
import server/scenarios { move_clock, wait }
import ../site/src/server_clock { DeviceClock }
import ./cast { Cast, cast_asking, four_suppliers }
import ./helpers { positions, post_order, signed_in, type_terms }
import ./main { play }
import ./orders

shared type WrongClock { fast_by: Duration = 0s }

WrongClock is DeviceClock {
  fn now(self) -> Moment { Clock.now() + @fast_by }
}

with scenarios, test_tabs, DeviceClock = WrongClock {}

const checking = "Checking the time"

fn shown_by(tab: BrowserTab) -> Text {
  [only] = tab.texts(css(".countdown")) else panic("one order is open")
  copy only
}

// Whether it's within five seconds, once that's rounded down. It has to be under an hour.
fn is_right(tab: BrowserTab, deadline: Moment) -> Bool {
  shown = shown_by(tab)
  var left = 0s
  for part in (shown.strip_suffix(" left") else return false).words() {
    count = part[..part.size - 1].to_int() else return false
    left += if part.ends_with("m") { 1m * count } else { 1s * count }
  }

  -6s < left - (deadline - Clock.now()) <= 5s
}

fn block_the_time(tab: BrowserTab) {
  tab.set_network(:lost_request(every_time), only: "board/time", optional: true)
}

test "each countdown is right soon after the device's clock is set back, or forward" {
  play(() => {
    Cast { kim, birch, .. } = cast_asking(four_suppliers, open_for: 20m)
    deadline = kim.send(Server.orders.get(101)).deadline
    DeviceClock.fast_by = 10m
    tabs = [
      birch.open_tab("/orders/101"), birch.open_tab("/"), kim.open_tab("/orders/101/standings"),
    ]
    tabs[0].type("Price, delivered", "17")
    for (left, fast_by) in [(19m, 0m), (18m, 1h)] {
      wait(deadline - left - Clock.now())
      for tab in tabs { expect is_right(tab, deadline) }
      DeviceClock.fast_by = fast_by
      wait(30s)
      for tab in tabs { expect is_right(tab, deadline) }
    }

    expect tabs[0].value("Price, delivered") == "17"
  })
}

test "a page that can't get the server's time says so, and takes a bid meanwhile" {
  play(() => {
    Cast { kim, birch, .. } = cast_asking(four_suppliers, open_for: 20m)
    deadline = kim.send(Server.orders.get(101)).deadline
    DeviceClock.fast_by = -10m
    (tab, opened_at) = (birch.open_tab("/"), Clock.now())
    block_the_time(tab)
    tab.visit("/orders/101")
    expect shown_by(tab) == checking and tab.is_visible("Deadline Mar 1, 2027, 9:20 AM")
    type_terms(tab, "17900", "7", "30")
    tab.click("Place bid")
    tab.click("Send the bid")
    expect positions([birch], 101) == [:place(1)]
    wait(opened_at + 40s - Clock.now())
    expect shown_by(tab) == checking
    tab.set_network(:ok)
    wait(30s)
    expect is_right(tab, deadline)
  })
}

test "the countdown goes on without the server, until the device sleeps" {
  play(() => {
    ada = signed_in("admin")
    deadline = ada.send(Server.orders.get(post_order(ada, open_for: 20m))).deadline
    tab = ada.open_tab("/orders/101")
    tab.set_network(:offline)
    wait(2m)
    expect is_right(tab, deadline)
    move_clock(10m)
    wait(1s)
    expect shown_by(tab) == checking
    tab.set_network(:ok)
    wait(5s)
    expect is_right(tab, deadline)
  })
}

test "a countdown of hours turns over on time too" {
  play(() => {
    ada = signed_in("admin")
    deadline = ada.send(Server.orders.get(post_order(ada, open_for: 2h + 3s))).deadline
    tab = ada.open_tab("/orders/101")
    expect shown_by(tab) == "2h left"
    wait(deadline - 2h + 2s - Clock.now())
    expect shown_by(tab) == "1h 59m left"
  })
}

test "someone who leaves while the time is being asked for isn't warned of an unsaved change" {
  play(() => {
    ada = signed_in("admin")
    tab = ada.open_tab("/orders/{post_order(ada)}")
    tab.set_network(:late_reply(6s), only: "board/time")
    wait(22s)
    tab.reload()
    expect tab.browser_messages() == [] and not tab.screen().contains("may not have been saved")
  })
}

// ## Whatever the device and the network do

table Shift | by: Duration {
  far_back  | -10m
  back      | -7s
  nudged    | 900ms
  on        | 7s
  far_on    | 1h
}

table Spell | length: Duration {
  brief     | 2s
  longer    | 6s
  long      | 35s
}

// A device's steady clock may stop while it sleeps. In a `freeze` its date stops too.
type Step =
  | set_clock(Shift)
  | sleep(Spell)
  | freeze(Spell)
  | go_offline
  | block_the_time
  | delay_a_request(Spell)
  | delay_a_reply(Spell)
  | reconnect
  | hide_for(Spell)
  | reload

type Steps = List<(Step, Spell)> where 3 <= it.size <= 10

test "30 seconds after any change, a countdown is right, or says that it can't tell" (
  steps: Steps,
) {
  set_time_limit(2m)
  first = each(Step.set_clock(:far_back), :sleep(:long), :freeze(:long), :block_the_time)
  play(() => {
    ada = signed_in("admin")
    deadline = ada.send(Server.orders.get(post_order(ada, open_for: 59m))).deadline
    DeviceClock.fast_by = 10m
    tab = ada.open_tab("/orders/101")
    var since_change = 0s, since_trouble: Duration? = 0s, is_offline = false, is_misled = false
    for (step, pause) in [(first, Spell.long)] + steps + [(Step.reconnect, Spell.long)] {
      match step {
        :set_clock(shift) => DeviceClock.fast_by += shift.by
        :sleep(spell) => move_clock(spell.length)
        :freeze(spell) => {
          move_clock(spell.length)
          DeviceClock.fast_by -= spell.length
          is_misled = true  // Only the server can show that this has happened.
        }
        :go_offline => tab.set_network(:offline, optional: true)
        :block_the_time => block_the_time(tab)
        :delay_a_request(spell) =>
          tab.set_network(:late_request(spell.length), only: "board/time", optional: true)
        :delay_a_reply(spell) =>
          tab.set_network(:late_reply(spell.length), only: "board/time", optional: true)
        :reconnect => tab.set_network(:ok)
        :hide_for(spell) => {
          tab.hide()
          wait(spell.length)
          tab.show()
        }
        :reload => if not is_offline { tab.reload() }
      }

      match step {
        :set_clock(_) | :sleep(_) | :freeze(_) | :hide_for(_) | :reload => since_change = 0s
        else => {
          since_trouble = if step is :reconnect { since_trouble else 0s } else { none }
          is_offline = step is :go_offline
        }
      }

      for _ in 0..pause.length / 1s {
        wait(1s)
        since_change += 1s
        since_trouble = since_trouble.map(it => it + 1s)
        if since_change < 30s { continue }
        if since_trouble is some(reachable_for) and reachable_for >= 30s {
          expect is_right(tab, deadline)
          is_misled = false
        } else if not is_misled {
          expect is_right(tab, deadline) or shown_by(tab) == checking
        }
      }
    }
  })
}
