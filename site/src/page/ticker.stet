// Turns the browser's uneven frames into the world's steps, of which there are 60 in a second.

const step_seconds = 1.0 / 60.0

// A hidden tab gets no frames, so the gap between two is limited.
const longest_frame = 0.25

// `now` is the time of the latest frame in milliseconds, and `seconds` is how long that frame took.
pub type Ticker { pub readonly now: F64, pub readonly seconds: F64 = 0.0, unspent: F64 }

// Starting a little way into a step keeps uneven frames from taking none and then two.
pub fn Ticker.new(now: F64) -> Ticker { Ticker { now, unspent: step_seconds / 4.0 } }

// Begins a frame, and returns how many steps are due in it at this speed.
pub fn Ticker.tick(edit self, now: F64, speed: F64) -> Int {
  @seconds = min((now - @now) / 1000.0, longest_frame)
  @now = now
  @unspent += @seconds * speed
  var steps = 0
  while @unspent >= step_seconds {
    @unspent -= step_seconds
    steps += 1
  }

  steps
}
