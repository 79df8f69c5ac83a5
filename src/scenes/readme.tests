// The example in README.md runs as it's shown.
import server/scenarios { read_file, write_file }
import /src/main { with_tool }
import ./facility { output_of }

const readme: [u8] = embed "../../README.md"
const example_sheets = embed "../../example/"

// Returns each command in the console blocks, with the output that's shown below it.
fn transcript() -> List<(Text, Text)> {
  text = readme.utf8_lossy()
  blocks =
    text.split_text("```console\n").list()[1..].map(block => block.cut_text("```").0).join("")
  blocks.split_text("$ ").list()[1..].map(step => {
    (command, some(output)) = step.cut('\n') else panic("a command ends its line")
    (Text(command), Text(output))
  })
}

test "each command in README.md prints what's shown" with scenarios {
  with_tool(() => {
    for (name, contents) in example_sheets { write_file("example/{name}", contents) }
    for (command, shown) in transcript() {
      match command.cut(' ') {
        ("cat", some(path)) => expect read_file(path) == shown
        ("tmp/main", some(arguments)) => expect output_of(arguments) == shown
        else => panic("the example only runs cat and the tool")
      }
    }
  })
}
