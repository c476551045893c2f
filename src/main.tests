// Reading the command line. What the commands do is tested in a file for each subject.
import server/scenarios
import ./scene { error_of, ok, with_primary }

with scenarios

test "a bad command line exits with 2" {
  with_primary(() => {
    for arguments in ["price a Satay -1", "price a Satay 1.005", "warn a Satay", "add a '' 1"] {
      _ = error_of(arguments, 2)
    }

    _ = error_of("warn a Satay pea\u{1b}nut", 2)
  })
}

test "the help gives recover and dismiss each its own description" {
  with_primary(() => {
    expect ok("recover --help").lines()[1] == "redo FROM's stranded changes"
    expect ok("dismiss --help").lines()[1] == "drop stranded changes you've dealt with"
  })
}
