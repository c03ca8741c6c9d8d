// The time that's left to bid, by the server's clock, since that's the one that ends the bidding.
import locale
import ../../src/board

// A scene's page and server share one Clock. This lets a test set the device's alone.
pub port DeviceClock {
  now() -> Moment
}

pub data BrowserClock {}

pub BrowserClock is DeviceClock {
  fn now(self) -> Moment { Clock.now() }
}

// How far the server's clock is ahead of this device's.
var skew = 0s

// The answer is a little old when it arrives, so it's dated from when it was asked for. A countdown
// may then run out early, but never late.
pub fn set_clock() {
  asked_at = DeviceClock.now()
  server_time = await Server.board.time() catch _ { return }
  @skew = server_time - asked_at
}

pub view Countdown(deadline: Moment) {
  var now = DeviceClock.now()
  live left = deadline - (@now + @skew)

  task tick {
    loop {
      await sleep(if @left > 62m { 10s } else { 1s })
      @now = DeviceClock.now()
    }
  }

  <span role="timer" class="countdown" class.danger={@left < 15m}>
    if @left < 1s { "Closing now" } else { "{locale.duration(rounded_down(@left))} left" }
  </span>
}

// Drops whatever is smaller than the two units that are shown, so that it isn't rounded up.
fn rounded_down(left: Duration) -> Duration {
  unit = if left >= 24h { 1h } else if left >= 1h { 1m } else { 1s }
  unit * (left.ms() / unit.ms())
}
