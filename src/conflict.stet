// Trims requests that can't all be met, until each one that's left is part of the trouble.
import ./attempt { attempt }
import ./budget
import ./wedding { Request, Wedding, is_workable }

// `is_trimmed` is false if time ran out first, so that some of the requests may not be needed.
pub data Conflict { requests: List<Request>, is_trimmed: Bool }

pub spec fn is_conflict(wedding: Wedding, requests: [Request], conflict: Conflict) -> Bool {
  (every request in conflict.requests { requests.has(request) })
    and not is_workable(wedding, conflict.requests)
    and if conflict.is_trimmed {
      every at in 0..conflict.requests.size { is_workable(wedding, conflict.requests.without(at)) }
    }
}

// A request that one round can't decide on waits for the next, by when fewer others may be left.
// `first_round` is the one that proved these requests impossible, as earlier ones would likely be
// too short to prove the same of a part.
pub fn trim(
  wedding: Wedding,
  requests: [Request],
  first_round: Int,
  deadline: MonotonicTime,
) -> Conflict {
  proved require not is_workable(wedding, requests)
  claim is_conflict(wedding, requests, result)
  claim result.is_trimmed or budget.has_seen(deadline)

  var suspects = Suspects { requests, is_needed: List.filled(requests.size, false) }
  var round = first_round
  while suspects.is_needed.has(false) and not budget.has_passed(deadline) {
    suspects.sweep(wedding, proof_only(requests), round, deadline)
    round += 1
  }

  Conflict { requests: suspects.requests, is_trimmed: not suspects.is_needed.has(false) }
}

// A request is known to be needed once the others have been seated without it.
type Suspects { requests: List<Request>, is_needed: List<Bool> }

spec fn is_sound(suspects: Suspects, wedding: Wedding, all: [Request]) -> Bool {
  suspects.is_needed.size == suspects.requests.size
    and (every request in suspects.requests { all.has(request) })
    and not is_workable(wedding, suspects.requests)
    and every at in 0..suspects.requests.size {
      if suspects.is_needed[at] { is_workable(wedding, suspects.requests.without(at)) }
    }
}

// Tries once to drop each request that's in doubt. Most are innocent, so it drops them in runs,
// which grow while that works and shrink when it doesn't.
fn Suspects.sweep(
  edit self,
  wedding: Wedding,
  all: ProofOnly<List<Request>>,
  round: Int,
  deadline: MonotonicTime,
) {
  proved require is_sound(self, wedding, all)
  claim is_sound(self, wedding, all)

  var from: Size = 0, run = @requests.size
  while from < @requests.size and not budget.has_passed(deadline) {
    if @is_needed[from] {
      from += 1
      continue
    }

    length = min(run, @is_needed[from..].find(true) else @requests.size - from)
    rest = @requests[..from] + @requests[from + length..]
    verdict = attempt(wedding, rest, round, deadline)
    if verdict is :impossible {
      proof stay_needed(wedding, @requests, from, from + length)
      @requests = rest
      @is_needed.remove_range(from, from + length)
      run = length * 2
    } else if length > 1 {
      run = length / 2
    } else {
      @is_needed[from] = verdict is :seated(_)
      from += 1
    }
  }
}

// A seating for all of the requests but one still works after some others are dropped.
proof fn stay_needed(wedding: Wedding, requests: [Request], from: Int, to: Int) {
  require 0 <= from <= to <= requests.size

  spec rest = requests[..from] + requests[to..]
  claim every at in 0..rest.size {
    if is_workable(wedding, requests.without(if at < from { at } else { at + to - from })) {
      is_workable(wedding, rest.without(at))
    }
  }
}
