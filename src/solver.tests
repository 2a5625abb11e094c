import random
import ./model { has_seating, is_good, random_chart, random_requests, random_wedding }
import ./ticking { TickingClock }
import ./wedding_file

// Judges everything that an answer says by trying every seating.
fn expect_true(wedding: Wedding, requests: [Request], answer: Answer) {
  match answer {
    :seated(seating) => expect is_good(wedding, requests, seating)
    :reseated(_) => panic("there was no old chart")
    :impossible(conflict) => {
      expect conflict.requests == requests.filter(request => conflict.requests.has(request))
      expect not has_seating(wedding, conflict.requests)
      if not conflict.is_trimmed { return }
      for dropped in conflict.requests {
        expect has_seating(wedding, conflict.requests.filter(request => request != dropped))
      }
    }
    :out_of_time => {}
  }
}

fn is_final(answer: Answer) -> Bool {
  match answer {
    :seated(_) => true
    :reseated(found) => found.is_fewest
    :impossible(conflict) => conflict.is_trimmed
    :out_of_time => false
  }
}

test "given time, every small wedding gets a chart or a trimmed conflict" (seed: u32) {
  var rng = random.new(seed)
  for _ in 0..10 {
    wedding = random_wedding(edit rng)
    requests = random_requests(edit rng, wedding)
    answer = solve(wedding, requests, 1m)
    expect is_final(answer)
    expect_true(wedding, requests, answer)
  }
}

test "wherever time runs out, the answer is still true" {
  file = wedding_file.parse("""
    table 1: 3, shade
    table 2: 3
    guests: Ann, Bob, Cy, Di, Ed
    needs shade: Ed
    apart: Ann, Bob
    apart: Bob, Cy
    together: Di, Ed
    apart: Cy, Ann
    """)
  var stages = List<Text>()
  for limit in 0..100_000 {
    with Clock = TickingClock() {
      answer = solve(file.wedding, file.requests, Duration.from_ms(limit))
      expect_true(file.wedding, file.requests, answer)
      stages.push_unique(match answer {
        :seated(_) | :reseated(_) => "seated"
        :impossible(conflict) => if conflict.is_trimmed { "trimmed" } else { "untrimmed" }
        :out_of_time => "out of time"
      })

      if is_final(answer) { break }
    }
  }

  expect stages == ["out of time", "untrimmed", "trimmed"]
}

test "the time limit stops the work promptly, and never changes a final answer" (seed: u32) {
  var rng = random.new(seed)
  wedding = random_wedding(edit rng)
  requests = random_requests(edit rng, wedding)
  unhurried = solve(wedding, requests, 1m)
  for limit in 0..100_000 {
    with Clock = TickingClock() {
      start = Clock.monotonic()
      answer = solve(wedding, requests, Duration.from_ms(limit))

      // Each loop that was running reads the clock once more on its way out.
      expect Clock.monotonic() - start <= Duration.from_ms(limit + 6)
      expect_true(wedding, requests, answer)
      if is_final(answer) {
        expect answer == unhurried
        break
      }
    }
  }
}

test "with an old chart too, the limit stops the work promptly and changes no final answer" (
  seed: u32,
) {
  var rng = random.new(seed)
  wedding = random_wedding(edit rng)
  requests = random_requests(edit rng, wedding)
  chart = random_chart(edit rng, wedding)
  unhurried = solve(wedding, requests, 1m, chart)
  var limit = 0
  loop {
    with Clock = TickingClock() {
      start = Clock.monotonic()
      answer = solve(wedding, requests, Duration.from_ms(limit), chart)
      expect Clock.monotonic() - start <= Duration.from_ms(limit + 6)
      if is_final(answer) {
        expect answer == unhurried
        break
      }
    }

    limit += 1 + limit / 8
  }
}

test "when time runs out after a small change, most guests are still in place" {
  // Twenty full tables of five couples each, and two of the couples fall out.
  var text = "apart: A0, A20\n", table_of = Map<Text, Text>()
  for table in 0..20 { text.add("table {table}: 10\n") }
  for at in 0..100 {
    text.add("household {at}: A{at}, B{at}\n")
    for guest in ["A{at}", "B{at}"] { table_of[guest] = "{(at * 7) % 20}" }
  }

  file = wedding_file.parse(text)
  var limit = 1
  loop {
    with Clock = TickingClock() {
      answer = solve(file.wedding, file.requests, Duration.from_ms(limit), OldChart { table_of })
      if answer is :reseated(found) {
        expect found.changes.size <= 8
        if found.is_fewest {
          expect found.changes.size == 4
          break
        }
      } else {
        expect answer == :out_of_time
      }
    }

    limit += 1 + limit / 4
  }
}
