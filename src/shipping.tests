// Shipping to terminals, and to a replaced primary that has to set its changes aside.
import server/scenarios
import ./scene { expect_refusal, ok, run_all, untimed, with_failover, with_primary }

with scenarios

test "a terminal gets each change once, from the primary or from another terminal" {
  with_primary(() => {
    expect ok("ship a b") == "shipped 2 entries: b is a replica at position 2, term 1\n"
    _ = ok("warn a Satay peanut")
    expect ok("menu b") == "replica at position 2, term 1\nSatay  8.50  contains soy\n"

    expect ok("ship a b") == "shipped 1 entry: b is a replica at position 3, term 1\n"
    expect ok("ship a b") == "b is already at position 3, term 1\n"
    _ = ok("ship b c")
    expect ok("menu c") == "replica at position 3, term 1\nSatay  8.50  contains soy, peanut\n"
    expect ok("log c") == ok("log a")
    expect_refusal("warn b Satay egg", "b is a replica, and only a primary takes edits")
  })
}

test "shipping never takes a copy backward, or to another restaurant's menu" {
  with_primary(() => {
    _ = ok("ship a b")
    expect ok("ship b a") == "a is already at position 2, term 1\n"
    expect ok("ship a a") == "a is already at position 2, term 1\n"
    _ = ok("warn a Satay peanut")
    expect_refusal("ship b a", "b is behind a, so it has nothing to ship there")

    _ = ok("init other")
    expect_refusal("ship a other", "a and other are different menus, with no history in common")
    expect_refusal("ship typo a", "typo has no menu")
    expect ok("menu a") == "primary at position 3, term 1\nSatay  8.50  contains soy, peanut\n"
  })
}

test "a promoted replica takes edits, and the old primary follows it" {
  with_primary(() => {
    _ = ok("ship a b")
    expect ok("promote b") == "position 3, term 2: became the primary\n"
    expect ok("promote b") == "b is already a primary, at position 3, term 2\n"
    _ = ok("warn b Satay peanut")

    expect ok("ship b a") == "shipped 2 entries: a is a replica at position 4, term 2\n"
    expect_refusal("warn a Satay egg", "a is a replica, and only a primary takes edits")
    expect_refusal("promote nowhere", "nowhere has no menu")
  })
}

test "a replaced primary can't overwrite a later term, however long its log is" {
  with_primary(() => {
    _ = ok("ship a b")
    _ = ok("promote b")
    for price in 1..5 { _ = ok("price a Satay {price}") }
    expect_refusal("ship a b", "a is in an earlier term than b. Ship the current primary to a")
  })
}

test "a returning primary undoes its stranded changes, sets them aside and follows" {
  with_failover(() => {
    expect ok("stranded a") == "no stranded changes\n"
    shipped = untimed(ok("ship b a"))
    expect shipped == [
      "the histories parted after position 2, term 1",
      "undid and set aside 2 stranded changes:",
      "#1 position 3, term 1: Satay: warning added: peanut",
      "#2 position 4, term 1: Satay: price 8.50 -> 9.00",
      "shipped 2 entries: a is a replica at position 4, term 2",
    ]
    expect ok("log a") == ok("log b")
    expect ok("menu a").lines()[1..3] == ok("menu b").lines()[1..]

    _ = ok("price b Soup 5")
    expect ok("ship b a") == "shipped 1 entry: a is a replica at position 5, term 2\n"
    expect untimed(ok("stranded a")) == shipped[2..4]
  })
}

test "the menu shows a set-aside warning until it's entered again" {
  with_failover(() => {
    _ = ok("ship b a")
    expect ok("menu a") == """
      replica at position 4, term 2
      Satay  8.50  contains soy
      Soup   4.00  no warnings
      ! 2 stranded changes for the manager to read
      ! Satay may contain peanut: that warning was set aside (#1)

      """

    _ = ok("warn b Satay peanut")
    _ = ok("ship b a")
    expect ok("menu a").lines()[3..] == ["! 2 stranded changes for the manager to read"]
  })
}

test "a stranded dish's warning is shown if the new primary added the dish without it" {
  with_primary(() => {
    run_all(["ship a b", "add a Curry 9 peanut", "promote b", "add b curry 9", "ship b a"])

    expect ok("menu a").contains("! Curry may contain peanut")
    _ = ok("warn b curry peanut")
    _ = ok("ship b a")
    expect not ok("menu a").contains("may contain")
  })
}

test "a terminal that got further than the new primary sets its extra changes aside too" {
  with_failover(() => {
    _ = ok("ship a c")
    _ = ok("ship b c")
    _ = ok("ship b a")
    expect ok("stranded c") == ok("stranded a") and ok("log c") == ok("log b")
  })
}

test "a stranded change is closed when a later failover brings it back" {
  with_failover(() => {
    run_all(["ship a c", "price a Satay 10", "ship b a", "promote c --over b"])
    expect untimed(ok("ship c a")) == [
      "the histories parted after position 2, term 1",
      "undid and set aside 1 stranded change:",
      "#4 position 4, term 2: Soup: added at 4.00 (no warnings)",
      "closed 2 stranded changes: #1, #2",
      "shipped 3 entries: a is a replica at position 5, term 3",
    ]
    expect untimed(ok("stranded a")) == [
      "#3 position 5, term 1: Satay: price 9.00 -> 10.00",
      "#4 position 4, term 2: Soup: added at 4.00 (no warnings)",
    ]
  })
}
