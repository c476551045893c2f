// Kills, power cuts, failing disks, and commands that run at the same time.
import tasks
import server/scenarios { check_all_or_nothing, check_concurrent, power_loss, run_command }
import ./scene { ok, run_all, untimed, with_primary }

with scenarios

// b has taken over from a, which has a warning that only the terminal c received. c has already
// set it aside.
fn with_one_set_aside(story: fn()) {
  with_primary(() => {
    run_all(["ship a b", "warn a Satay peanut", "ship a c"])
    run_all(["promote b", "ship b c", "add b Soup 4 celery"])
    story()
  })
}

// Later still, a has taken over from c. Besides the change that it set aside before, c has four
// that a lacks, from two terms, with its own promotion among them.
fn with_second_failover(story: fn()) {
  with_one_set_aside(() => {
    run_all(["ship b a", "warn b Soup milk egg", "unwarn b Satay soy", "ship b c"])
    run_all(["promote c", "add c Curry 9 peanut", "remove c Soup"])
    run_all(["promote a --over c", "warn a Soup egg"])
    story()
  })
}

fn check_in_scene(command: Str, folder: Str) {
  reads: List<Text> = ["menu {folder}", "stranded {folder}", "check {folder}"]

  // A new entry has a random id, so the files differ from run to run. `check` reads them in full.
  files: List<Text> = ["{folder}/log", "{folder}/checkpoint"]
  check_all_or_nothing(command, reads: reads, ignored_files: files)
}

fn check_write(command: Str, folder: Str) {
  with_one_set_aside(() => check_in_scene(command, folder))
}

test "whatever fails, init is all or nothing" {
  set_time_limit(120s)
  check_write("init new", "new")
}

test "whatever fails, an edit is all or nothing" {
  set_time_limit(120s)
  check_write("warn b Satay egg", "b")
}

test "whatever fails, a first shipment is all or nothing" {
  set_time_limit(120s)
  check_write("ship b new", "new")
}

test "whatever fails, a later shipment is all or nothing" {
  set_time_limit(120s)
  check_write("ship b c", "c")
}

test "whatever fails, a primary's return is all or nothing" {
  set_time_limit(120s)
  check_write("ship b a", "a")
}

test "whatever fails, a promotion is all or nothing" {
  set_time_limit(120s)
  check_write("promote c", "c")
}

test "whatever fails, choosing between rivals is all or nothing" {
  set_time_limit(120s)
  with_one_set_aside(() => {
    run_all(["promote a", "promote c"])
    check_in_scene("promote c --over a", "c")
  })
}

test "whatever fails, a dismissal is all or nothing" {
  set_time_limit(120s)
  check_write("dismiss c 1 --anyway", "c")
}

test "whatever fails, undoing several changes on a copy that has a stranded one is all or nothing" {
  set_time_limit(120s)
  with_second_failover(() => check_in_scene("ship a c", "c"))
}

test "whatever fails, dismissing several changes is all or nothing" {
  set_time_limit(120s)
  with_second_failover(() => {
    _ = ok("ship a c")
    check_in_scene("dismiss c 4 1 --anyway", "c")
  })
}

// The tests above compare a command with its own untroubled run. This one spells out the answer.
test "a return that's interrupted twice still sets each change aside once, in order" {
  set_time_limit(120s)
  with_second_failover(() => {
    simulate(() => {
      for _ in 0..2 { _ = run_command("ship a c") }
    })

    _ = ok("ship a c")
    power_loss()
    expect untimed(ok("stranded c")) == [
      "#1 position 3, term 1: Satay: warning added: peanut",
      "#2 position 5, term 2: Soup: warning added: milk, egg",
      "#3 position 6, term 2: Satay: warning taken off: soy",
      "#4 position 8, term 3: Curry: added at 9.00 (contains peanut)",
      "#5 position 9, term 3: Soup: removed (was 4.00, contains celery, milk, egg)",
    ]
    expect ok("menu c") == """
      replica at position 6, term 4
      Satay  8.50  contains soy
      Soup   4.00  contains celery, egg
      ! 5 stranded changes for the manager to read
      ! Satay may contain peanut: that warning was set aside (#1)
      ! Soup may contain milk: that warning was set aside (#2)
      ! Curry may contain peanut: that warning was set aside (#4)

      """
    expect ok("log c") == ok("log a")
    expect ok("check c") == "the menu matches the log at position 6, term 4\n"
  })
}

test "a primary never loses a change that it has shipped" {
  set_time_limit(120s)
  with_one_set_aside(() => {
    _ = simulate(() => run_command("warn b Satay egg"))
    _ = ok("ship b c")
    power_loss()
    expect ok("log b") == ok("log c")
  })
}

table Pair         | first: Str             | second: Str {
  two_inits        | "init new"             | "init new"
  two_edits        | "warn b Satay egg"     | "price b Satay 9"
  edit_and_read    | "warn b Satay egg"     | "menu b"
  edit_and_ship    | "warn b Satay egg"     | "ship b c"
  edit_and_rejoin  | "warn a Satay egg"     | "ship b a"
  read_and_rejoin  | "check a"              | "ship b a"
  two_first_ships  | "ship a new"           | "ship b new"
  opposite_ships   | "ship a b"             | "ship b a"
  promote_and_ship | "promote c"            | "ship b c"
  dismiss_and_ship | "dismiss c 1 --anyway" | "ship b c"
}

test "two commands at once act as if one ran after the other" {
  set_time_limit(120s)
  pair = each(Pair.all)
  (first, second) = each((pair.first, pair.second), (pair.second, pair.first))
  reads: List<Text> = ["menu a", "menu b", "menu c", "menu new"]
  with_one_set_aside(() => check_concurrent(first, second, reads: reads))
}

test "a command that meets a second return acts as if it ran before or after it" {
  set_time_limit(120s)
  other = each(
    "dismiss c 1 --anyway",
    "dismiss c 2",
    "dismiss c 2 --anyway",
    "warn c Curry fish",
    "ship a c",
    "menu c",
    "ship c b",
  )
  (first, second) = each(("ship a c", other), (other, "ship a c"))
  reads: List<Text> = ["menu b", "menu c", "check c"]
  with_second_failover(() => check_concurrent(first, second, reads: reads))
}

test "a command that meets a choice between rivals acts as if it ran before or after it" {
  set_time_limit(120s)
  choice = "promote c --over a"
  other = each(choice, "ship c a", "ship a c", "warn a Satay egg")
  (first, second) = each((choice, other), (other, choice))
  with_one_set_aside(() => {
    run_all(["promote a", "promote c"])
    check_concurrent(first, second, reads: ["menu a", "menu c"])
  })
}

// Each may read the other before it's promoted, and then they tie.
test "after two opposite choices at once, the manager can still choose either copy" {
  set_time_limit(120s)
  (winner, loser) = each(("a", "c"), ("c", "a"))
  with_one_set_aside(() => {
    run_all(["promote a", "promote c"])
    choices = ["promote a --over c", "promote c --over a"]
    _ = simulate(only: [], () => tasks.map(choices, choice => ok(choice)))

    _ = ok("promote {winner} --over {loser}")
    expect run_command("ship {loser} {winner}").exit_code == 1
    _ = ok("ship {winner} {loser}")
  })
}

test "managers and shippers who all work at once lose no warning" {
  set_time_limit(120s)
  with_one_set_aside(() => {
    _ = simulate(only: [], () => tasks.map(["egg", "fish", "milk"], allergen => {
      _ = ok("warn b Soup {allergen}")
      _ = ok("ship b a")
    }))

    expect ok("check a") == "the menu matches the log at position 7, term 2\n"
    expect ["egg", "fish", "milk"].all(allergen => ok("menu a").contains(allergen))
    expect ok("stranded a").lines().size == 1
  })
}

// Then c follows a, and so has five stranded changes. b has followed too, and has two of those.
fn with_five_set_aside(story: fn()) {
  with_second_failover(() => {
    run_all(["ship a c", "ship a b"])
    story()
  })
}

test "whatever fails, recovering several changes is all or nothing" {
  set_time_limit(120s)
  with_five_set_aside(() => check_in_scene("recover c a --approve 3", "a"))
}

test "whatever fails, recovering a primary's own changes is all or nothing" {
  set_time_limit(120s)
  with_five_set_aside(() => {
    _ = ok("promote c")
    check_in_scene("recover c c --approve 3", "c")
  })
}

test "whatever fails, a shipment that sets a change aside and closes it is all or nothing" {
  set_time_limit(120s)
  with_one_set_aside(() => {
    _ = ok("recover c b")
    check_in_scene("ship b a", "a")
  })
}

fn expect_each_recovered_once() {
  lines = untimed(ok("log a")).filter(line => line.ends_with("(recovered)"))
  changes = lines.map(line => "{line.cut_text(": ").1 else panic("a line has a position")}")
  expect changes.sorted() == [
    "Curry: added at 9.00 (contains peanut) (recovered)",
    "Satay: warning added: peanut (recovered)",
    "Soup: warning added: milk (recovered)",
  ]
}

test "recoveries that are interrupted and repeated, from two copies, make each change once" {
  set_time_limit(120s)
  with_five_set_aside(() => {
    simulate(() => {
      for from in ["b", "c"] { _ = run_command("recover {from} a") }
    })

    _ = ok("recover c a")
    power_loss()
    expect_each_recovered_once()
  })
}

test "managers who recover from two copies at once, while shipping, make each change once" {
  set_time_limit(120s)
  with_five_set_aside(() => {
    _ = simulate(only: [], () => tasks.map(["b", "c", "c"], from => {
      run_all(["recover {from} a", "ship a {from}"])
    }))

    expect_each_recovered_once()
    expect ok("stranded c").lines().size == 2 and not ok("menu c").contains("may contain")
  })
}

test "a command that meets a recover acts as if it ran before or after it" {
  set_time_limit(120s)
  recover = "recover c a"
  other = each("recover b a", "remove a Satay", "ship a c", "dismiss c 1 --anyway")
  (first, second) = each((recover, other), (other, recover))
  with_five_set_aside(() => check_concurrent(first, second, reads: ["menu a", "menu c"]))
}
