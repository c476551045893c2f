// These tests run the real main on a simulated machine.
import server/scenarios
import ./scene {
  copy_folder, error_of, expect_refusal, ok, run_all, untimed, with_failover, with_primary,
}

with scenarios

test "a manager edits dishes and reads the menu" {
  with_primary(() => {
    expect ok("warn a satay Peanut egg")
      == "position 3, term 1: Satay: warning added: peanut, egg\n"
    expect ok("price a Satay 10") == "position 4, term 1: Satay: price 8.50 -> 10.00\n"
    expect ok("unwarn a Satay EGG") == "position 5, term 1: Satay: warning taken off: egg\n"
    expect ok("add a rice 2") == "position 6, term 1: rice: added at 2.00 (no warnings)\n"
    expect ok("warn a Satay peanut") == "Satay is already that way\n"
    expect ok("menu a") == """
      primary at position 6, term 1
      rice    2.00  no warnings
      Satay  10.00  contains soy, peanut

      """
    expect ok("remove a Satay")
      == "position 7, term 1: Satay: removed (was 10.00, contains soy, peanut)\n"
  })
}

test "an allergen keeps its letters" {
  with_primary(() => {
    expect ok("warn a Satay Eiweiß γάλακτος")
      == "position 3, term 1: Satay: warning added: eiweiß, γάλακτος\n"
    expect ok("menu a").lines()[1] == "Satay  8.50  contains soy, eiweiß, γάλακτος"
  })
}

test "a dish that looks just like a listed one isn't added without its warnings" {
  with_primary(() => {
    _ = ok("add a 'Chicken satay' 9 peanut")
    pasted = each("Chicken\u{a0}satay", "Chicken satay\u{200b}", "Chicken  satay")
    expect_refusal("add a '{pasted}' 9", "{pasted} is already on the menu")
  })
}

test "a name that's invisible is blank" {
  with_primary(() => {
    _ = error_of(each("add a \u{200b} 1", "warn a Satay \u{feff}"), 2)
  })
}

test "an allergen with a comma is refused" {
  with_primary(() => {
    command = each("add a Cake 3 egg, milk", "add a Cake 3 'egg, milk'")
    expect error_of(command, 2).contains("each allergen separately, with no comma")
  })
}

test "a dish's name may have a comma" {
  with_primary(() => {
    _ = ok("add a 'Cake, iced' 3 egg")
    expect ok("warn a 'Cake, iced' milk") == "position 4, term 1: Cake, iced: warning added: milk\n"
  })
}

test "the log lists the history, oldest first" {
  with_primary(() => {
    expect untimed(ok("log a")) == [
      "position 1, term 1: became the primary",
      "position 2, term 1: Satay: added at 8.50 (contains soy)",
    ]
  })
}

test "a refused command changes nothing" {
  with_primary(() => {
    expect_refusal("init a", "a already has a menu")
    expect_refusal("add a satay 8.50", "satay is already on the menu")
    expect_refusal("warn a Sate peanut", "Sate isn't on the menu")
    expect_refusal("unwarn a Satay peanut", "Satay has no such warning")
    expect_refusal("menu b", "b has no menu")
    expect_refusal("add b Soup 4", "b has no menu")
  })
}

test "a bad command line exits with 2" {
  with_primary(() => {
    for arguments in ["price a Satay -1", "price a Satay 1.005", "warn a Satay", "add a '' 1"] {
      _ = error_of(arguments, 2)
    }

    _ = error_of("warn a Satay pea\u{1b}nut", 2)
  })
}

test "the help gives recover and dismiss each its own description" {
  with_primary(() => {
    expect ok("recover --help").lines()[1] == "redo FROM's stranded changes"
    expect ok("dismiss --help").lines()[1] == "drop stranded changes you've dealt with"
  })
}

test "a terminal gets each change once, from the primary or from another terminal" {
  with_primary(() => {
    expect ok("ship a b") == "shipped 2 entries: b is a replica at position 2, term 1\n"
    _ = ok("warn a Satay peanut")
    expect ok("menu b") == "replica at position 2, term 1\nSatay  8.50  contains soy\n"

    expect ok("ship a b") == "shipped 1 entry: b is a replica at position 3, term 1\n"
    expect ok("ship a b") == "b is already at position 3, term 1\n"
    _ = ok("ship b c")
    expect ok("menu c") == "replica at position 3, term 1\nSatay  8.50  contains soy, peanut\n"
    expect ok("log c") == ok("log a")
    expect_refusal("warn b Satay egg", "b is a replica, and only a primary takes edits")
  })
}

test "shipping never takes a copy backward, or to another restaurant's menu" {
  with_primary(() => {
    _ = ok("ship a b")
    expect ok("ship b a") == "a is already at position 2, term 1\n"
    expect ok("ship a a") == "a is already at position 2, term 1\n"
    _ = ok("warn a Satay peanut")
    expect_refusal("ship b a", "b is behind a, so it has nothing to ship there")

    _ = ok("init other")
    expect_refusal("ship a other", "a and other are different menus, with no history in common")
    expect_refusal("ship typo a", "typo has no menu")
    expect ok("menu a") == "primary at position 3, term 1\nSatay  8.50  contains soy, peanut\n"
  })
}

test "a promoted replica takes edits, and the old primary follows it" {
  with_primary(() => {
    _ = ok("ship a b")
    expect ok("promote b") == "position 3, term 2: became the primary\n"
    expect ok("promote b") == "b is already a primary, at position 3, term 2\n"
    _ = ok("warn b Satay peanut")

    expect ok("ship b a") == "shipped 2 entries: a is a replica at position 4, term 2\n"
    expect_refusal("warn a Satay egg", "a is a replica, and only a primary takes edits")
    expect_refusal("promote nowhere", "nowhere has no menu")
  })
}

test "a replaced primary can't overwrite a later term, however long its log is" {
  with_primary(() => {
    _ = ok("ship a b")
    _ = ok("promote b")
    for price in 1..5 { _ = ok("price a Satay {price}") }
    expect_refusal("ship a b", "a is in an earlier term than b. Ship the current primary to a")
  })
}

test "a returning primary undoes its stranded changes, sets them aside and follows" {
  with_failover(() => {
    expect ok("stranded a") == "no stranded changes\n"
    shipped = untimed(ok("ship b a"))
    expect shipped == [
      "the histories parted after position 2, term 1",
      "undid and set aside 2 stranded changes:",
      "#1 position 3, term 1: Satay: warning added: peanut",
      "#2 position 4, term 1: Satay: price 8.50 -> 9.00",
      "shipped 2 entries: a is a replica at position 4, term 2",
    ]
    expect ok("log a") == ok("log b")
    expect ok("menu a").lines()[1..3] == ok("menu b").lines()[1..]

    _ = ok("price b Soup 5")
    expect ok("ship b a") == "shipped 1 entry: a is a replica at position 5, term 2\n"
    expect untimed(ok("stranded a")) == shipped[2..4]
  })
}

test "the menu shows a set-aside warning until it's entered again" {
  with_failover(() => {
    _ = ok("ship b a")
    expect ok("menu a") == """
      replica at position 4, term 2
      Satay  8.50  contains soy
      Soup   4.00  no warnings
      ! 2 stranded changes for the manager to read
      ! Satay may contain peanut: that warning was set aside (#1)

      """

    _ = ok("warn b Satay peanut")
    _ = ok("ship b a")
    expect ok("menu a").lines()[3..] == ["! 2 stranded changes for the manager to read"]
  })
}

test "a stranded dish's warning is shown if the new primary added the dish without it" {
  with_primary(() => {
    run_all(["ship a b", "add a Curry 9 peanut", "promote b", "add b curry 9", "ship b a"])

    expect ok("menu a").contains("! Curry may contain peanut")
    _ = ok("warn b curry peanut")
    _ = ok("ship b a")
    expect not ok("menu a").contains("may contain")
  })
}

test "the manager dismisses stranded changes by number" {
  with_failover(() => {
    _ = ok("ship b a")
    expect_refusal("dismiss a 1 3", "a has no stranded change #3")
    expect ok("dismiss a 2") == "1 stranded change left\n"
    expect ok("dismiss a 2") == "1 stranded change left\n"
    expect ok("menu a").contains("! Satay may contain peanut")

    expect ok("dismiss a 1 --anyway") == "0 stranded changes left\n"
    expect not ok("menu a").contains("!")
  })
}

test "a change that still shows as may contain isn't dismissed, and nor are those named with it" {
  with_failover(() => {
    _ = ok("ship b a")
    command = each("dismiss a 1", "dismiss a 2 1")
    reason = "#1 still shows that Satay may contain peanut. "
      + "Recover it and ship it here, or use --anyway to drop it regardless"
    expect_refusal(command, reason)
    expect_refusal("dismiss a 1 3 --anyway", "a has no stranded change #3")

    _ = ok("warn b Satay PEANUT")
    _ = ok("ship b a")
    _ = ok(command)
    expect not ok("stranded a").contains("peanut")
  })
}

test "a terminal that got further than the new primary sets its extra changes aside too" {
  with_failover(() => {
    _ = ok("ship a c")
    _ = ok("ship b c")
    _ = ok("ship b a")
    expect ok("stranded c") == ok("stranded a") and ok("log c") == ok("log b")
  })
}

test "a stranded change is closed when a later failover brings it back" {
  with_failover(() => {
    run_all(["ship a c", "price a Satay 10", "ship b a", "promote c --over b"])
    expect untimed(ok("ship c a")) == [
      "the histories parted after position 2, term 1",
      "undid and set aside 1 stranded change:",
      "#4 position 4, term 2: Soup: added at 4.00 (no warnings)",
      "closed 2 stranded changes: #1, #2",
      "shipped 3 entries: a is a replica at position 5, term 3",
    ]
    expect untimed(ok("stranded a")) == [
      "#3 position 5, term 1: Satay: price 9.00 -> 10.00",
      "#4 position 4, term 2: Soup: added at 4.00 (no warnings)",
    ]
  })
}

const rivals = "b and c have different histories in the same term. Choose one with "
  + "`promote WINNER --over LOSER`, and ship from the winner"

test "the manager chooses between two replicas that were promoted to the same term" {
  with_primary(() => {
    run_all(["ship a b", "ship a c", "promote b", "promote c", "warn c Satay peanut"])

    expect_refusal("ship b c", rivals)
    expect ok("promote b --over c") == "position 4, term 3: became the primary\n"
    _ = ok("ship b c")
    expect untimed(ok("stranded c")) == ["#1 position 4, term 2: Satay: warning added: peanut"]
  })
}

test "a primary restored from a backup is told apart, with the same numbers in the same term" {
  with_primary(() => {
    copy_folder("a", "b")
    run_all(["warn a Satay peanut", "ship a c", "price b Satay 9"])
    expect_refusal("ship b c", rivals)

    _ = ok("promote b --over c")
    _ = ok("ship b c")
    expect untimed(ok("stranded c")) == ["#1 position 3, term 1: Satay: warning added: peanut"]
  })
}
