// Promoting a copy that's damaged.
import server/scenarios { read_file, read_file_bytes, run_command, write_file }
import ./main
import ./scene { files_of, ok }
import ./seal

with scenarios

// Starts with the primary a and its replica b, both at position 3.
fn with_replica(story: fn()) {
  scenarios.run(main.main, autostart: false, () => {
    for command in ["init a", "add a Satay 8.50 soy", "add a Tart 3 egg", "ship a b"] {
      _ = ok(command)
    }

    story()
  })
}

// Damages the entry that has this word.
fn damage_entry(folder: Str, word: Str) {
  log = read_file("{folder}/log") else panic("a copy has a log")
  expect log.count(word) == 1
  write_file("{folder}/log", log.replace(word, word.upper_ascii()))
}

test "a copy with an old entry that's damaged isn't promoted, even if it's already a primary" {
  folder = each("b", "a")
  with_replica(() => {
    damage_entry(folder, "Satay")
    before = files_of(folder)
    outcome = run_command("promote {folder}")
    expect outcome.exit_code == 3 and outcome.stdout == ""
    expect outcome.stderr.starts_with("menulog: {folder} is damaged: entry 2 of its log")
    expect outcome.stderr.contains("--anyway") and files_of(folder) == before
  })
}

fn expect_promote_to_report_as_check_does(folder: Str, other: Str) {
  before = files_of(folder)
  checked = run_command("check {folder}")
  expect checked.exit_code == 3

  for command in ["promote {folder}", "promote {folder} --over {other}"] {
    outcome = run_command(command)
    expect outcome.exit_code == 3 and outcome.stdout == ""
    expect outcome.stderr.starts_with(checked.stderr.trim()) and outcome.stderr.contains("--anyway")
    expect files_of(folder) == before
  }
}

type Thousandths = Int where 0 <= it < 1000

test "promote reports damage to any byte, as check does, and changes nothing" (
  is_primary: Bool,
  is_in_log: Bool,
  thousandths: Thousandths,
  new_byte: u8?,
) {
  (folder, other) = if is_primary { ("a", "b") } else { ("b", "a") }
  with_replica(() => {
    path = if is_in_log { "{folder}/log" } else { "{folder}/checkpoint" }
    var bytes = read_file_bytes(path) else panic("a copy has both files")
    at = bytes.size * thousandths / 1000
    if new_byte == bytes[at] { return }
    if new_byte is some(byte) { bytes[at] = byte } else { bytes.truncate(at) }
    write_file(path, bytes)
    expect_promote_to_report_as_check_does(folder, other)
  })
}

test "promote reports damage that has a good checksum too" {
  path = each("b/checkpoint", "b/log")
  with_replica(() => {
    for command in ["price a Satay 9", "ship a b"] { _ = ok(command) }

    // The checkpoint then has a menu that its log doesn't give, or entry 4 doesn't fit entry 2.
    file = read_file(path) else panic("a copy has both files")
    line = file.lines().first_where(line => line.contains("soy")) else panic("Satay has soy")
    contents = (line.cut(' ').1 else panic("a line has a checksum")).replace("soy", "rye")
    write_file(path, file.replace("{line}\n", seal.sealed(contents)))
    expect_promote_to_report_as_check_does("b", "a")
  })
}
