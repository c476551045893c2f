// Copies that were promoted without knowing of each other, and the manager's choice between them.
import server/scenarios { run_command }
import ./main
import ./scene { files_of, ok, untimed }

with scenarios

fn run_all(commands: [Str]) {
  for command in commands { _ = ok(command) }
}

// bar was the primary in term 3. patio missed two promotions, so it took over in term 2.
fn with_rivals(story: fn()) {
  scenarios.run(main.main, autostart: false, () => {
    run_all(["init office", "add office Satay 8.50 soy", "ship office patio", "ship office till"])
    run_all(["promote till", "ship till bar", "promote bar", "price bar Satay 9"])
    run_all(["promote patio", "warn patio Satay peanut"])
    story()
  })
}

fn expect_choice_needed(from: Str, to: Str) {
  before = files_of(from) + files_of(to)
  outcome = run_command("ship {from} {to}")
  expect outcome.exit_code == 1 and outcome.stdout == ""
  expect outcome.stderr.contains("`promote WINNER --over LOSER`")
  expect files_of(from) + files_of(to) == before
}

test "neither rival overwrites the other until the manager chooses, whatever their terms" {
  (from, to) = each(("bar", "patio"), ("patio", "bar"))
  with_rivals(() => expect_choice_needed(from, to))
}

test "the manager can choose the rival whose term is already higher" {
  with_rivals(() => {
    expect ok("promote bar --over patio") == "position 6, term 4: became the primary\n"
    expect ok("promote bar --over patio") == "bar is already a primary, at position 6, term 4\n"
    expect untimed(ok("ship bar patio")) == [
      "the histories parted after position 2, term 1",
      "undid and set aside 1 stranded change:",
      "#1 position 4, term 2: Satay: warning added: peanut",
      "shipped 4 entries: patio is a replica at position 6, term 4",
    ]
  })
}
