// Helpers for the tests that run the real main on a simulated machine.
import time
import server/scenarios { main_host, read_file, read_file_bytes, run_command, write_file }
import ./main

// Starts with an empty disk.
pub fn with_machine(story: fn()) { scenarios.run(main.main, autostart: false, () => story()) }

// Starts with a primary in the folder a, at position 2.
pub fn with_primary(story: fn()) {
  with_machine(() => {
    run_all(["init a", "add a Satay 8.50 soy"])
    story()
  })
}

// Leaves a with a peanut warning that nobody received, and b as the new primary. Both have entries
// numbered 3 and 4.
pub fn with_failover(story: fn()) {
  with_primary(() => {
    run_all(["ship a b", "warn a Satay peanut", "price a Satay 9", "promote b", "add b Soup 4"])
    story()
  })
}

// b has taken over from a. Both a and its terminal c have set aside these edits of a's.
pub fn with_stranded(edits: [Str], story: fn()) {
  with_primary(() => {
    run_all(["add a Tart 5 egg", "ship a b"])
    run_all(edits)
    run_all(["ship a c", "promote b", "ship b a", "ship b c"])
    story()
  })
}

// Runs a command that has to succeed, and returns what it printed.
pub fn ok(arguments: Str) -> Text {
  outcome = run_command(arguments)
  expect outcome.stderr == "" and outcome.exit_code == 0
  outcome.stdout
}

pub fn run_all(commands: [Str]) {
  for command in commands { _ = ok(command) }
}

fn every_file() -> Map<Text, List<u8>> { main_host().edit_disk(disk => copy disk.files) }

// Runs a command that has to fail, print no answer and change no file. Returns its message.
pub fn error_of(arguments: Str, exit_code: Int) -> Text {
  before = every_file()
  outcome = run_command(arguments)
  expect outcome.exit_code == exit_code and outcome.stdout == ""
  expect every_file() == before
  outcome.stderr
}

pub fn expect_refusal(arguments: Str, reason: Str) {
  expect error_of(arguments, 1) == "menulog: {reason}\n"
}

// Leaves out the time at which each entry was made.
pub fn untimed(output: Str) -> List<Text> {
  output.lines().map(line => line.split(' ').filter(word => time.parse(word) is none).join(" "))
}

pub fn copy_folder(from: Str, to: Str) {
  for name in ["checkpoint", "log"] {
    write_file("{to}/{name}", read_file_bytes("{from}/{name}") else panic("a copy has both files"))
  }
}

pub fn replace_in_file(path: Str, from: Str, to: Str) {
  contents = read_file(path) else panic("a copy has both files")
  expect contents.count(from) == 1
  write_file(path, contents.replace(from, to))
}

pub fn files_of(folder: Str) -> List<List<u8>?> {
  [read_file_bytes("{folder}/checkpoint"), read_file_bytes("{folder}/log")]
}

test "every_file sees what a command writes" with scenarios {
  with_primary(() => {
    before = every_file()
    _ = ok("warn a Satay egg")
    expect every_file() != before
  })
}
