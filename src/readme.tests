// Runs the commands that README.md shows.
import server/scenarios
import ./scene { ok, untimed, with_machine }

with scenarios

const readme: [u8] = embed "../README.md"
const prompt = "$ menulog "

test "README.md's example runs as shown" {
  text = readme.utf8_lossy()
  blocks = text.split_text("\n\n").filter(block => block.trim().starts_with(prompt))
  expect not blocks.is_empty()
  with_machine(() => {
    for block in blocks {
      shown = block.lines().map(line => line.trim())
      commands = shown.filter_map(line => line.strip_prefix(prompt))
      printed = commands.map(command => "{prompt}{command}\n{ok(command)}")
      expect untimed(printed.join("")) == untimed(shown.join("\n"))
    }
  })
}
