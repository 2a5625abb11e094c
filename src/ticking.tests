// Moves on by a millisecond each time that it's read, so a test can end the time at any step.
pub type TickingClock { time: MonotonicTime }

pub fn TickingClock.new() -> TickingClock { TickingClock { time: Clock.monotonic() } }

pub TickingClock is Clock {
  forward now, monotonic_micros

  fn monotonic(edit self) -> MonotonicTime {
    @time += 1ms
    @time
  }
}
