// The time that's left to bid, by the server's clock, since that's the one that ends the bidding.
import locale
import ./server_clock

pub view Countdown(deadline: Moment) {
  live left = server_clock.now.map(now => rounded_down(deadline - now))

  <span role="timer" class="countdown" class.danger={@left is some(left) and left < 15m}>
    match @left {
      none => "Checking the time"
      some(left) if left < 1s => "Closing now"
      some(left) => "{locale.duration(left)} left"
    }
  </span>
}

// Drops whatever is smaller than the two units that are shown, so that it isn't rounded up.
fn rounded_down(left: Duration) -> Duration {
  unit = if left >= 24h { 1h } else if left >= 1h { 1m } else { 1s }
  unit * (left.ms() / unit.ms())
}
