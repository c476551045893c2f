// Recovering stranded changes, from the command line.
import server/scenarios
import ./scene { expect_refusal, files_of, ok, run_all, untimed, with_machine, with_stranded }

with scenarios

test "a recovered warning reaches every terminal, and the log words it as recover did" {
  with_stranded(["warn a Satay peanut"], () => {
    before = files_of("a")
    line = "position 5, term 2: Satay: warning added: peanut (recovered)"
    expect ok("recover a b") == "#1 {line}\n1 recovered, 0 held\n"
    expect untimed(ok("log b")).last() == line and files_of("a") == before

    expect ok("ship b a")
      == "closed 1 stranded change: #1\nshipped 1 entry: a is a replica at position 5, term 2\n"
    _ = ok("ship a new")
    expect ok("menu new").contains("contains soy, peanut") and ok("menu a") == ok("menu new")
    expect ok("recover a b --approve 1") == "0 recovered, 0 held\n"
  })
}

test "a refused recover changes nothing, and nor does one that only holds changes" {
  with_stranded(["warn a Satay peanut", "remove a Tart"], () => {
    _ = ok("init other")
    expect_refusal("recover a c", "c is a replica, and only a primary takes edits")
    expect_refusal("recover a b --approve 2 --approve 3", "a has no stranded change #3")
    expect_refusal("recover a b --approve 0", "a has no stranded change #0")
    expect_refusal("recover typo b", "typo has no menu")
    expect_refusal("recover a typo", "typo has no menu")
    reason = "other has entries that b lacks. "
      + "First `ship` from the current primary, to set aside what it doesn't have"
    expect_refusal("recover other b", reason)

    _ = ok("dismiss a 1 --anyway")
    recovered_from = files_of("b")
    expect ok("recover a b --approve 1")
      == "#2 held: Tart: removed (was 5.00, contains egg) (needs approval)\n0 recovered, 1 held\n"
    expect files_of("b") == recovered_from
  })
}

test "each change meets the primary as the earlier ones left it" {
  with_stranded(["add a Rice 2", "price a Rice 3", "warn a Rice soy", "remove a Rice"], () => {
    expect ok("recover a b --approve 4").lines() == [
      "#1 position 5, term 2: Rice: added at 2.00 (no warnings) (recovered)",
      "#2 position 6, term 2: Rice: price 2.00 -> 3.00 (recovered)",
      "#3 position 7, term 2: Rice: warning added: soy (recovered)",
      "#4 position 8, term 2: Rice: removed (was 3.00, contains soy) (recovered)",
      "4 recovered, 0 held",
    ]
    expect ok("check b") == "the menu matches the log at position 8, term 2\n"
  })
}

test "a held change is judged afresh, and a recovery says only what it did" {
  with_stranded(["warn a Satay peanut egg", "remove a Tart"], () => {
    run_all(["remove b Satay", "remove b Tart"])
    expect ok("recover a b").lines() == [
      "#1 held: Satay: warning added: peanut, egg (not on the menu)",
      "#2 position 7, term 2: Tart: no change (recovered)",
      "1 recovered, 1 held",
    ]

    _ = ok("add b SATAY 9 Egg")
    expect ok("recover a b").lines() == [
      "#1 position 9, term 2: SATAY: warning added: peanut (recovered)",
      "#2 already recovered",
      "1 recovered, 0 held",
    ]
  })
}

test "a change isn't recovered again from another copy, even after its warning was taken off" {
  with_stranded(["warn a Satay peanut"], () => {
    run_all(["recover a b", "unwarn b Satay peanut"])
    expect ok("recover c b") == "#1 already recovered\n0 recovered, 0 held\n"
  })
}

test "a primary closes its own stranded changes at once, wherever they're recovered from" {
  with_stranded(["warn a Satay peanut", "remove a Tart"], () => {
    _ = ok("promote a")
    expect ok("recover {each("a", "c")} a").lines() == [
      "#1 position 6, term 3: Satay: warning added: peanut (recovered)",
      "#2 held: Tart: removed (was 5.00, contains egg) (needs approval)",
      "1 recovered, 1 held",
    ]
    expect untimed(ok("stranded a"))
      == ["#2 position 5, term 1: Tart: removed (was 5.00, contains egg)"]
    expect ok("stranded c").lines().size == 2
  })
}

test "a copy that only ever had a recovery sets the original aside, and it can be recovered again" {
  with_stranded(["warn a Satay peanut"], () => {
    original = ok("stranded a")
    if each(false, true) { _ = ok("warn b Satay peanut") }  // The recovery then changes nothing.
    run_all(["ship b a", "recover a b", "promote a", "ship a b"])
    expect ok("stranded b") == original

    expect ok("recover b a").ends_with("1 recovered, 0 held\n")
    expect ok("stranded a") == "no stranded changes\n" and ok("menu a").contains("soy, peanut")
    expect ok("ship a b").starts_with("closed 1 stranded change: #1\n")
  })
}

// Two failovers have left office with its later edits as its first stranded changes. bar has none
// of the edits, and is the primary.
fn with_two_failovers(earlier: [Str], later: [Str], story: fn()) {
  with_machine(() => {
    run_all(["init office", "add office Satay 8.50 peanut", "ship office bar"])
    run_all(earlier)
    _ = ok("ship office till")
    run_all(later)
    run_all(["promote till", "ship till office", "promote bar --over till", "ship bar office"])
    story()
  })
}

test "changes are recovered in the order that they were made, and listed by number" {
  with_two_failovers(["add office Cake 5"], ["warn office Cake peanut"], () => {
    expect ok("recover office bar").lines() == [
      "#1 position 5, term 3: Cake: warning added: peanut (recovered)",
      "#2 position 4, term 3: Cake: added at 5.00 (no warnings) (recovered)",
      "2 recovered, 0 held",
    ]
  })
}

test "a warning is judged once more if a later change brings its dish back" {
  with_stranded(["warn a Tart peanut", "remove a Tart", "add a Tart 6"], () => {
    _ = ok("remove b Tart")
    expect ok("recover a b").lines() == [
      "#1 position 8, term 2: Tart: warning added: peanut (recovered)",
      "#2 position 6, term 2: Tart: no change (recovered)",
      "#3 position 7, term 2: Tart: added at 6.00 (no warnings) (recovered)",
      "3 recovered, 0 held",
    ]
  })
}

test "approving a change that a later one reversed changes nothing" {
  with_stranded(["unwarn a Satay soy", "warn a Satay soy"], () => {
    run_all(["recover a b", "recover a b --approve 1"])
    expect ok("menu b").contains("Satay  8.50  contains soy")
  })
}

test "a second recover doesn't set a price that a later change replaced" {
  with_stranded(["price a Tart 6", "price a Tart 7", "price a Tart 5"], () => {
    run_all(["price b Tart 7", "recover a b", "recover a b"])
    expect ok("menu b").contains("Tart   5.00")
  })
}

test "only the list that's recovered from can make a change outdated" {
  with_stranded(["unwarn a Satay soy", "warn a Satay soy"], () => {
    _ = ok("dismiss a 2")
    expect ok("recover a b").ends_with("(needs approval)\n0 recovered, 1 held\n")
    expect ok("recover c b").ends_with("2 recovered, 0 held\n")
  })
}

test "a change that two failovers numbered last is outdated by one that was made after it" {
  earlier: [Str] = ["add office Cake 5", "unwarn office Satay peanut"]
  with_two_failovers(earlier, ["warn office Cake peanut", "warn office Satay peanut"], () => {
    expect ok("recover office bar --approve 4").lines() == [
      "#1 position 6, term 3: Cake: warning added: peanut (recovered)",
      "#2 position 7, term 3: Satay: no change (recovered)",
      "#3 position 4, term 3: Cake: added at 5.00 (no warnings) (recovered)",
      "#4 position 5, term 3: Satay: no change (recovered)",
      "4 recovered, 0 held",
    ]
  })
}

test "each kind of outdated change is recovered with no change, and the others as usual" {
  with_machine(() => {
    run_all(["init a", "add a Satay 8.50 peanut", "add a Tart 5 milk", "add a Soup 4"])
    run_all(["add a Pie 6", "add a Rice 2", "ship a b"])
    run_all(["unwarn a Satay peanut", "warn a Satay peanut"])
    run_all(["price a Tart 6", "price a Tart 7", "price a Tart 5", "unwarn a Tart milk"])
    run_all(["remove a Soup", "add a soup 4.50 soy"])
    run_all(["warn a Pie egg", "price a Pie 6.50", "remove a Pie", "add a Pie 6"])
    run_all(["price a Rice 2.50", "price a Rice 3"])
    run_all(["promote b", "price b Tart 7", "warn b Soup celery", "remove b Pie", "ship b a"])

    held = "#6 held: Tart: warning taken off: milk (needs approval)"
    expect ok("recover a b --approve 7").lines() == [
      "#1 position 11, term 2: Satay: no change (recovered)",
      "#2 position 12, term 2: Satay: no change (recovered)",
      "#3 position 13, term 2: Tart: no change (recovered)",
      "#4 position 14, term 2: Tart: no change (recovered)",
      "#5 position 15, term 2: Tart: price 7.00 -> 5.00 (recovered)",
      held,
      "#7 position 16, term 2: Soup: no change (recovered)",
      "#8 position 17, term 2: Soup: warning added: soy (recovered)",
      "#9 position 23, term 2: Pie: warning added: egg (recovered)",
      "#10 position 18, term 2: Pie: no change (recovered)",
      "#11 position 19, term 2: Pie: no change (recovered)",
      "#12 position 20, term 2: Pie: added at 6.00 (no warnings) (recovered)",
      "#13 position 21, term 2: Rice: price 2.00 -> 2.50 (recovered)",
      "#14 position 22, term 2: Rice: price 2.50 -> 3.00 (recovered)",
      "13 recovered, 1 held",
    ]

    before = files_of("b")
    var lines = List.filled_by(14, index => "#{index + 1} already recovered")
    lines[5] = held
    expect ok("recover a b --approve 1") == "{lines.join("\n")}\n0 recovered, 1 held\n"
    expect files_of("b") == before and ok("menu b") == """
      primary at position 23, term 2
      Pie    6.00  contains egg
      Rice   3.00  no warnings
      Satay  8.50  contains peanut
      Soup   4.00  contains celery, soy
      Tart   5.00  contains milk

      """
  })
}
