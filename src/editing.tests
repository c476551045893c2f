// Editing dishes, and reading them back with `menu` and `log`.
import server/scenarios
import ./scene { expect_refusal, ok, untimed, with_primary }

with scenarios

test "a manager edits dishes and reads the menu" {
  with_primary(() => {
    expect ok("warn a satay Peanut egg")
      == "position 3, term 1: Satay: warning added: peanut, egg\n"
    expect ok("price a Satay 10") == "position 4, term 1: Satay: price 8.50 -> 10.00\n"
    expect ok("unwarn a Satay EGG") == "position 5, term 1: Satay: warning taken off: egg\n"
    expect ok("add a rice 2") == "position 6, term 1: rice: added at 2.00 (no warnings)\n"
    expect ok("warn a Satay peanut") == "Satay is already that way\n"
    expect ok("menu a") == """
      primary at position 6, term 1
      rice    2.00  no warnings
      Satay  10.00  contains soy, peanut

      """
    expect ok("remove a Satay")
      == "position 7, term 1: Satay: removed (was 10.00, contains soy, peanut)\n"
  })
}

test "the log lists the history, oldest first" {
  with_primary(() => {
    expect untimed(ok("log a")) == [
      "position 1, term 1: became the primary",
      "position 2, term 1: Satay: added at 8.50 (contains soy)",
    ]
  })
}

test "a refused command changes nothing" {
  with_primary(() => {
    expect_refusal("init a", "a already has a menu")
    expect_refusal("add a satay 8.50", "satay is already on the menu")
    expect_refusal("warn a Sate peanut", "Sate isn't on the menu")
    expect_refusal("unwarn a Satay peanut", "Satay has no such warning")
    expect_refusal("menu b", "b has no menu")
    expect_refusal("add b Soup 4", "b has no menu")
  })
}
