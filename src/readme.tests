import server/scenarios { run_command }
import ./main { with_tool }

const readme: [u8] = embed "../README.md"
const example: [u8] = embed "../examples/wedding.txt"

fn is_shown(text: Str) -> Bool {
  indented = text.lines().map(line => if line.is_empty() { "" } else { "    {line}" })
  not text.is_empty() and readme.contains("\n\n{indented.join("\n")}\n\n")
}

test "the README shows the example's file, and the chart that it gets" with scenarios {
  with_tool(() => {
    expect is_shown(example.utf8_lossy())
    expect is_shown(run_command("-", input: example.utf8_lossy()).stdout)
  })
}
