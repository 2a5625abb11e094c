// seater FILE [--keep CHART] [--time-limit TIME]
import cli
import io
import system
import ./chart_file { OldChart }
import ./mistakes { Mistakes }
import ./report { report }
import ./solver { Answer, solve }
import ./wedding { Wedding }
import ./wedding_file { WeddingFile }

// Seats wedding guests, or names the requests that conflict. FILE has lines like these:
//   table Garden: 8 seats, near exit, wheelchair space
//   household Lee: Ann Lee, Bob Lee
//   guests: Cy, Di
//   together: Ann Lee, Cy
//   apart: Cy, Di
//   needs wheelchair space: Bob Lee
//   at Garden: Cy
//   declined: Di
data Options {
  file: cli.FileOrDash,
  keep: cli.FileOrDash?,       // an earlier chart, to move as few guests from as possible
  time_limit: Duration = 30s,  // how long to search, as in 90s or 5m
} where file.text() != "-" or keep?.text() != "-", "FILE and CHART can't both be -"

Options is cli.Cli {
  file as "FILE", keep as "--keep CHART", time_limit as "-t --time-limit TIME"
}

table Exit    | code: u8 {
  seated      | 0
  impossible  | 1
  bad_input   | 2
  out_of_time | 3
  untrimmed   | 4
  output_lost | 5
  unproved    | 6
}

type BadInput { messages: List<Text> }

fn read_text(file: cli.FileOrDash) -> Text {
  bytes = io.reader_or_stdin(file.path()).read_all() catch e { fail BadInput { messages: ["{e}"] } }
  bytes.into_text() else fail BadInput { messages: ["{file.text()}: save the file as UTF-8 text"] }
}

fn blame_lines(file: cli.FileOrDash, mistakes: Mistakes) -> BadInput {
  BadInput { messages: mistakes.all.map(each => "{file.text()}:{each.line}: {each.message}") }
}

fn load(file: cli.FileOrDash) -> WeddingFile {
  text = read_text(file)
  parsed = wedding_file.parse(text) catch mistakes { fail blame_lines(file, mistakes) }
  if parsed.wedding.guests.is_empty() {
    fail BadInput { messages: ["{file.text()}: there are no guests"] }
  }

  parsed
}

fn load_chart(keep: cli.FileOrDash?, wedding: Wedding) -> OldChart? {
  file = try keep
  text = read_text(file)
  parsed = chart_file.parse(text, wedding) catch mistakes { fail blame_lines(file, mistakes) }
  if parsed is none {
    fail BadInput { messages: ["{file.text()}: there are no tables"] }
  }

  parsed
}

fn exit_for(answer: Answer) -> Exit {
  match answer {
    :seated(_) => :seated
    :reseated(found) => if found.is_fewest { :seated } else { :unproved }
    :impossible(conflict) => if conflict.is_trimmed { :impossible } else { :untrimmed }
    :out_of_time => :out_of_time
  }
}

fn complain(exit: Exit, messages: [Text]) -> u8 {
  for message in messages {
    _ = io.report(exit.code, "seater: {system.unquoted_line(message)}")
  }

  exit.code
}

fn main() -> u8 {
  // What's solved is the wedding that was read, with all of its requests, in the time asked for.
  claim before solve(wedding, requests, _, _) {
    any wedding_file.parse(_) returned file {
      wedding == file.wedding and requests == file.requests
    }
  }

  claim before solve(_, _, time_limit, _) {
    any cli.read<Options>(_, _, _, _, _) returned options { time_limit == options.time_limit }
  }

  // It starts from an old chart just when one is named, and that's the chart that was read.
  claim before solve(_, _, _, kept) {
    any cli.read<Options>(_, _, _, _, _) returned options {
      (kept is none) == (options.keep is none)
    }
  }

  claim before solve(wedding, _, _, kept) {
    kept is none or any chart_file.parse(_, spelling) returned chart {
      identical(kept, chart) and spelling == wedding
    }
  }

  // The report is of the solver's answer.
  claim before report(wedding, answer, time_limit) {
    any solve(solved, _, limit, _) returned found {
      wedding == solved and answer == found and time_limit == limit
    }
  }

  // The files that are named get loaded. If they load, they get an answer, and the report is all
  // that's printed.
  claim if cli.read<Options> never failed { load called }
  claim before load(file) {
    any cli.read<Options>(_, _, _, _, _) returned options { file == options.file }
  }

  claim after load(_) returned _ { load_chart called }
  claim before load_chart(keep, _) {
    any cli.read<Options>(_, _, _, _, _) returned options { keep == options.keep }
  }

  claim after load_chart(_, _) returned _ { solve returned _ and report returned _ }
  claim if result != 5 {
    every report(_, _, _) returned text { io.printed() == text.bytes }
  }

  // These are README.md's numbers, so that a slip in `Exit` can't change them too.
  claim every solve(_, _, _, _) returned answer {
    result == 5
      or result == match answer {
        :seated(_) => 0
        :reseated(found) => if found.is_fewest { 0 } else { 6 }
        :impossible(conflict) => if conflict.is_trimmed { 1 } else { 4 }
        :out_of_time => 3
      }
  }

  claim if load failed _ or load_chart failed _ { result == 2 }
  claim if cli.read<Options> never failed { (result == 5) == (io.with_stdout failed _) }

  options = cli.read<Options>("seater") catch e { return cli.report(e) }
  file = load(options.file) catch e { return complain(:bad_input, e.messages) }
  kept = load_chart(options.keep, file.wedding) catch e { return complain(:bad_input, e.messages) }
  answer = solve(file.wedding, file.requests, options.time_limit, kept)
  text = report(file.wedding, answer, options.time_limit)
  io.with_stdout(add => add(text)) catch e {
    return complain(:output_lost, ["the output is incomplete: {e}"])
  }

  exit_for(answer).code
}
