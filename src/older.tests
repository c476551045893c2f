// Runs commands on copies that an older build wrote. It recorded no choices, and allowed commas.
import server/scenarios { read_file, run_command, write_file }
import ./main
import ./scene { ok, run_all }

with scenarios

const older_files = embed "older_copies/"

fn with_older_copies(story: fn()) {
  scenarios.run(main.main, autostart: false, () => {
    for (path, contents) in older_files { write_file(path, contents) }
    story()
  })
}

fn expect_failure(command: Str, exit_code: Int, word: Str) {
  before = older_files.map(((path, _)) => read_file(path))
  outcome = run_command(command)
  expect outcome.exit_code == exit_code and outcome.stdout == "" and outcome.stderr.contains(word)
  expect older_files.map(((path, _)) => read_file(path)) == before
}

// bar is a primary in term 3, and patio is one in term 2.
test "older rivals wait for the manager's choice" {
  with_older_copies(() => {
    expect_failure("ship bar patio", 1, "--over")
    expect_failure("ship patio bar", 1, "--over")
    expect ok("promote bar --over patio") == "position 6, term 4: became the primary\n"
    expect ok("ship bar patio") == """
      the histories parted after position 2, term 1
      undid and set aside 1 stranded change:
      #1 2027-01-06T06:15:26.859Z position 4, term 2: Satay: warning added: peanut
      shipped 4 entries: patio is a replica at position 6, term 4

      """
  })
}

// These two were made by `promote b` and `promote c --over b`.
test "a choice that an older build made has to be made again" {
  with_older_copies(() => {
    expect_failure("ship c b", 1, "`promote WINNER --over LOSER`")
    expect_failure("ship b c", 1, "`promote WINNER --over LOSER`")
    expect ok("promote c --over b") == "position 3, term 4: became the primary\n"
    _ = ok("ship c b")
    expect ok("check b") == "the menu matches the log at position 3, term 4\n"
  })
}

// till's Tart has the one warning "egg, milk", and entry 2 of its log has Satax for Satay.
test "an older copy that's damaged is promoted anyway, and its comma is taken off" {
  with_older_copies(() => {
    expect_failure("promote till", 3, "--anyway")
    expect ok("promote till --anyway") == "position 4, term 2: became the primary\n"
    expect_failure("add till Cake 3 egg, milk", 2, "comma")
    expect ok("unwarn till Tart 'egg, milk'")
      == "position 5, term 2: Tart: warning taken off: egg, milk\n"
  })
}

test "a saved warning with a comma still shows and ships, and its dish takes other warnings" {
  with_older_copies(() => {
    log = read_file("till/log") else panic("a copy has a log")
    write_file("till/log", log.replace("Satax", "Satay"))
    run_all(["promote till", "warn till Tart egg", "ship till new"])
    expect ok("menu new").lines()[2] == "Tart   3.00  contains egg, milk, egg"
  })
}
