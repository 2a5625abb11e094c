// Seats a wedding, or finds the requests that make that impossible.
import ./attempt { attempt }
import ./budget
import ./chart_file { OldChart }
import ./conflict { Conflict, is_conflict, trim }
import ./reseating { Reseating, improve, is_reseating, repair }
import ./wedding { Request, Wedding, is_workable, works }

pub type Answer = seated(List<Size>) | reseated(Reseating) | impossible(Conflict) | out_of_time

// Given an old chart, it moves as few guests from there as it can.
pub fn solve(
  wedding: Wedding,
  requests: [Request],
  time_limit: Duration,
  kept: OldChart? = none,
) -> Answer {
  claim if result is :seated(seating) { kept is none and works(wedding, requests, seating) }
  claim if result is :reseated(found) {
    kept is some(chart) and is_reseating(wedding, requests, chart, found)
  }

  claim if result is :impossible(conflict) { is_conflict(wedding, requests, conflict) }

  // Nobody is told to give up a request when some seating would have honored them all.
  claim if is_workable(wedding, requests) { result is not :impossible(_) }

  // It only settles for less than a final answer once the clock shows that the whole limit has gone
  // by since it began.
  claim if result is :out_of_time
      or (result is :impossible(conflict) and not conflict.is_trimmed)
      or (result is :reseated(found) and not found.is_fewest) {
    Clock.monotonic.calls.first() is some(first)
      and first.result is some(start)
      and budget.has_seen(start + time_limit)
  }

  deadline = Clock.monotonic() + time_limit
  var round = 0
  while not budget.has_passed(deadline) {
    if kept is some(chart) {
      if repair(wedding, requests, chart, round, deadline) is some(seating) {
        return :reseated(improve(wedding, requests, chart, seating, deadline))
      }

      if budget.has_passed(deadline) { break }
    }

    // Only this finds conflicts, so they're the same with an old chart as without one.
    match attempt(wedding, requests, round, deadline) {
      :seated(seating) => {
        chart = kept else return :seated(seating)
        return :reseated(improve(wedding, requests, chart, seating, deadline))
      }
      :impossible => return :impossible(trim(wedding, requests, round, deadline))
      :undecided => round += 1
    }
  }

  :out_of_time
}
