// seater FILE [--time-limit TIME]
import cli
import io
import system
import ./report { report }
import ./solver { Answer, solve }
import ./wedding_file { WeddingFile }

// Seats wedding guests, or names the requests that conflict. FILE has lines like these:
//   table Garden: 8 seats, near exit, wheelchair space
//   household Lee: Ann Lee, Bob Lee
//   guests: Cy, Di
//   together: Ann Lee, Cy
//   apart: Cy, Di
//   needs wheelchair space: Bob Lee
//   at Garden: Cy
data Options {
  file: cli.FileOrDash,
  time_limit: Duration = 30s,  // how long to search, as in 90s or 5m
}

Options is cli.Cli { file as "FILE", time_limit as "-t --time-limit TIME" }

table Exit    | code: u8 {
  seated      | 0
  impossible  | 1
  bad_input   | 2
  out_of_time | 3
  untrimmed   | 4
  output_lost | 5
}

type BadInput { messages: List<Text> }

fn load(file: cli.FileOrDash) -> WeddingFile {
  bytes = io.reader_or_stdin(file.path()).read_all() catch e { fail BadInput { messages: ["{e}"] } }
  name = file.text()
  text = bytes.utf8() else fail BadInput { messages: ["{name}: save the file as UTF-8 text"] }
  parsed = wedding_file.parse(text) catch mistakes {
    fail BadInput { messages: mistakes.all.map(each => "{name}:{each.line}: {each.message}") }
  }

  if parsed.wedding.guests.is_empty() {
    fail BadInput { messages: ["{name}: there are no guests"] }
  }

  parsed
}

fn exit_for(answer: Answer) -> Exit {
  match answer {
    :seated(_) => :seated
    :impossible(conflict) => if conflict.is_trimmed { :impossible } else { :untrimmed }
    :out_of_time => :out_of_time
  }
}

fn complain(exit: Exit, messages: [Text]) -> u8 {
  for message in messages {
    _ = io.report(exit.code, "seater: {system.unquoted_line(message)}")
  }

  exit.code
}

fn main() -> u8 {
  // What's solved is the wedding that was read, with all of its requests, in the time asked for.
  claim before solve(wedding, requests, _) {
    any wedding_file.parse(_) returned file {
      wedding == file.wedding and requests == file.requests
    }
  }

  claim before solve(_, _, time_limit) {
    any cli.read<Options>(_, _, _, _, _) returned options { time_limit == options.time_limit }
  }

  // The report is of the solver's answer.
  claim before report(wedding, answer, time_limit) {
    any solve(solved, _, limit) returned found {
      wedding == solved and answer == found and time_limit == limit
    }
  }

  // The file that's named gets loaded. If it loads, it gets an answer, and the report is all that's
  // printed.
  claim if cli.read<Options> never failed { load called }
  claim before load(file) {
    any cli.read<Options>(_, _, _, _, _) returned options { file == options.file }
  }

  claim after load(_) returned _ { solve returned _ and report returned _ }
  claim if result != 5 {
    every report(_, _, _) returned text { io.printed() == text.bytes }
  }

  // These are README.md's numbers, so that a slip in `Exit` can't change them too.
  claim every solve(_, _, _) returned answer {
    result == 5
      or result == match answer {
        :seated(_) => 0
        :impossible(conflict) => if conflict.is_trimmed { 1 } else { 4 }
        :out_of_time => 3
      }
  }

  claim if load failed _ { result == 2 }
  claim if cli.read<Options> never failed { (result == 5) == (io.with_stdout failed _) }

  options = cli.read<Options>("seater") catch e { return cli.report(e) }
  file = load(options.file) catch e { return complain(:bad_input, e.messages) }
  answer = solve(file.wedding, file.requests, options.time_limit)
  text = report(file.wedding, answer, options.time_limit)
  io.with_stdout(add => add(text)) catch e {
    return complain(:output_lost, ["the output is incomplete: {e}"])
  }

  exit_for(answer).code
}
