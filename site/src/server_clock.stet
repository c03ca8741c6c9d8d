// The server's time, as nearly as the page can tell. It's counted on from the server's last answer
// by the device's steady clock, which nobody can set, but which may stop while the device sleeps.
import calls
import tab

// A scene's page and server share one Clock. This lets a test set the device's alone.
pub port DeviceClock {
  now() -> Moment
}

pub data BrowserClock {}

pub BrowserClock is DeviceClock {
  fn now(self) -> Moment { Clock.now() }
}

// This calls `board.time` as a read. If the page took it for a mutation, then anyone who left while
// it was unanswered would be warned that their last change may not have been saved.
port Board at "/_calls/board" {
  time(body arguments: NoArguments) readonly -> Moment at "POST /time"
}

data NoArguments {}

// It's none while the page can't tell.
pub var now: Moment? = none

// The server's time, and what the device's two clocks said then.
data Reading { server: Moment, device: Moment, steady: MonotonicTime }

var reading: Reading? = none

// These keep `now` within five seconds. It's at most `oldest_answer` ahead. It can be behind by the
// rest of `longest_wait`, by a `tick`, and by a sleep that's no longer than `most_drift`.
const tick = 1s
const most_drift = 1s
const longest_wait = 7s
const oldest_answer = 4s

// Only a new answer shows a sleep in which both of the device's clocks stopped. With the wait for
// it, that has to come within 30 seconds.
const renew_after = 20s
const retry_after = 3s

// Draws nothing, and keeps `now` up to date for as long as it's there.
pub view ServerClock() {
  task count {
    loop {
      update()
      await sleep(tick)
    }
  }

  task ask {
    run while tab.visible and not Server.session_ended

    loop {
      is_answered = await ask_server()
      if not is_answered { await sleep(retry_after) }
      await until @reading is none or is_due(@reading, @now)
    }
  }
}

fn is_due(last: Reading?, time: Moment?) -> Bool {
  last is some(it) and time is some(at) and at - it.server >= renew_after
}

fn ask_server() -> Bool {
  (device, steady) = (DeviceClock.now(), Clock.monotonic())
  answer = await calls.with_timeout(longest_wait, () => await Board.time(NoArguments {})) catch _ {
    return false
  }

  // The server read its clock at some point in the wait. Taking the answer to be as old as it can
  // be, up to `oldest_answer`, has a countdown run out early and not late.
  waited = Clock.monotonic() - steady
  if waited > longest_wait { return false }
  @reading = Reading { server: answer - max(0s, waited - oldest_answer), device, steady }
  update()
  @reading is not none
}

fn update() {
  @now = if @reading is some(it) {
    it.counted_on(DeviceClock.now(), Clock.monotonic())
  } else {
    none
  }

  if @now is none { @reading = none }
}

// If the two clocks disagree, either the device has slept or its clock has been set, and there's no
// telling which.
fn Reading.counted_on(self, device: Moment, steady: MonotonicTime) -> Moment? {
  passed = steady - @steady
  if -most_drift <= (device - @device) - passed <= most_drift { @server + passed } else { none }
}
