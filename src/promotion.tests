// Promoting a copy that's damaged.
import server/scenarios { read_file, run_command, write_file }
import ./main
import ./scene { files_of, ok }

with scenarios

// Starts with the primary a and its replica b, both at position 3.
fn with_replica(story: fn()) {
  scenarios.run(main.main, autostart: false, () => {
    for command in ["init a", "add a Satay 8.50 soy", "add a Tart 3 egg", "ship a b"] {
      _ = ok(command)
    }

    story()
  })
}

// Damages the entry that has this word.
fn damage_entry(folder: Str, word: Str) {
  log = read_file("{folder}/log") else panic("a copy has a log")
  expect log.count(word) == 1
  write_file("{folder}/log", log.replace(word, word.upper_ascii()))
}

test "a copy with an old entry that's damaged isn't promoted, even if it's already a primary" {
  folder = each("b", "a")
  with_replica(() => {
    damage_entry(folder, "Satay")
    before = files_of(folder)
    outcome = run_command("promote {folder}")
    expect outcome.exit_code == 3 and outcome.stdout == ""
    expect outcome.stderr.starts_with("menulog: {folder} is damaged: entry 2 of its log")
    expect outcome.stderr.contains("--anyway") and files_of(folder) == before
  })
}
