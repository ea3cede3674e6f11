import server/scenarios
import ../main { on_machine, output_of }

const readme: [u8] = embed "../../README.md"

// An `sh` block has commands, and a `text` block has what the last command printed.
test "the README's examples run in order, and print what it shows" with scenarios {
  page = readme.utf8() else panic("the README is text")
  on_machine(() => {
    var printed = "", compared = 0
    for block in page.split_text("```") {
      if block.strip_prefix("sh\n") is some(commands) {
        for command in commands.lines() { printed = output_of(command.trim_prefix("dayledger ")) }
      } else if block.strip_prefix("text\n") is some(shown) {
        expect printed == shown
        compared += 1
      }
    }

    expect compared > 0
  })
}
