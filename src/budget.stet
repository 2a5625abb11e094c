// How much work one attempt may do. Attempts are cut off by counting steps, so that a file gets the
// same answer on any machine that's fast enough. The clock only ends the whole search.

pub type Budget { pub readonly steps: Int, pub readonly deadline: MonotonicTime }

pub fn Budget.new(steps: Int, deadline: MonotonicTime) -> Budget { Budget { steps, deadline } }

pub fn has_passed(deadline: MonotonicTime) -> Bool { Clock.monotonic() >= deadline }

// The clock has been read at or after this time.
pub spec fn has_seen(time: MonotonicTime) -> Bool {
  any Clock.monotonic() returned now { now >= time }
}

// Returns false if there's no step or no time left.
pub fn Budget.spend_step(edit self) -> Bool {
  if @steps > 0 and has_passed(@deadline) { @steps = 0 }
  if @steps <= 0 { return false }
  @steps -= 1
  true
}

// Pays for work that has been done already, so this may leave fewer than no steps.
pub fn Budget.charge(edit self, steps: Int) { @steps -= steps }
