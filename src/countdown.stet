// The time that's left before the shaking arrives. All times here are in milliseconds.

pub type Countdown = seconds(Int) | arrived

pub fn at(now: Int, arrival: Int) -> Countdown {
  // It never promises time that people don't have, and it's less than a second short.
  claim match result {
    :seconds(n) => n >= 0 and now + 1000 * n <= arrival < now + 1000 * (n + 1)
    :arrived => true
  }

  claim (result is :arrived) == (arrival <= now)

  if arrival <= now { :arrived } else { :seconds((arrival - now) / 1000) }
}

// Returns the first time after `now` at which the countdown reads differently.
pub fn next_change(now: Int, arrival: Int) -> Int? {
  claim (result is none) == (arrival <= now)
  claim if result is some(change) {
    change > now
      and at(change, arrival) != at(now, arrival)
      and every time in now..change { at(time, arrival) == at(now, arrival) }
  }

  if arrival <= now { return none }
  min(arrival, now + (arrival - now) % 1000 + 1)
}

pub Countdown is Shown {
  fn text(self) -> Text {
    match self {
      :seconds(n) => "{n} s"
      :arrived => "arrived"
    }
  }
}

expect [-2001, -2000, -1999, -1000, -999, -1, 0, 1].map(now => "{at(now, 0)}")
  == ["2 s", "2 s", "1 s", "1 s", "0 s", "0 s", "arrived", "arrived"]
