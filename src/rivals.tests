// Copies that were promoted without knowing of each other, and the manager's choice between them.
import random
import server/scenarios { run_command }
import ./scene {
  copy_folder, error_of, expect_refusal, ok, run_all, untimed, with_machine, with_primary,
}

with scenarios

// bar was the primary in term 3. patio missed two promotions, so it took over in term 2.
fn with_rivals(story: fn()) {
  with_machine(() => {
    run_all(["init office", "add office Satay 8.50 soy", "ship office patio", "ship office till"])
    run_all(["promote till", "ship till bar", "promote bar", "price bar Satay 9"])
    run_all(["promote patio", "warn patio Satay peanut"])
    story()
  })
}

fn expect_choice_needed(from: Str, to: Str) {
  expect error_of("ship {from} {to}", 1).contains("`promote WINNER --over LOSER`")
}

test "neither rival overwrites the other until the manager chooses, whatever their terms" {
  (from, to) = each(("bar", "patio"), ("patio", "bar"))
  with_rivals(() => expect_choice_needed(from, to))
}

test "the manager can choose the rival whose term is already higher" {
  with_rivals(() => {
    expect ok("promote bar --over patio") == "position 6, term 4: became the primary\n"
    expect ok("promote bar --over patio") == "bar is already a primary, at position 6, term 4\n"
    expect untimed(ok("ship bar patio")) == [
      "the histories parted after position 2, term 1",
      "undid and set aside 1 stranded change:",
      "#1 position 4, term 2: Satay: warning added: peanut",
      "shipped 4 entries: patio is a replica at position 6, term 4",
    ]
  })
}

test "one choice serves the winner's terminals and successors, against the loser and its terminals" {
  (winner, loser) = each(("bar", "patio"), ("patio", "bar"))
  (from, to) = (each(winner, "terminal", "successor"), each(loser, "losing_terminal"))
  with_rivals(() => {
    run_all(["ship {loser} losing_terminal", "promote {winner} --over {loser}"])
    run_all(["ship {winner} terminal", "ship {winner} successor", "promote successor"])
    _ = ok("warn {loser} Satay egg")

    reason = "{to} is in an earlier term than {from}. Ship the current primary to {to}"
    expect_refusal("ship {to} {from}", reason)
    _ = ok("ship {from} {to}")
    expect ok("log {to}") == ok("log {from}")
  })
}

test "a choice serves against a terminal that missed the loser's last promotion" {
  with_rivals(() => run_all(["promote patio --over bar", "ship patio till"]))
}

test "a choice doesn't serve against a promotion that the losing copy didn't hold" {
  with_rivals(() => {
    // Either way, bar has a promotion that's later than the one which patio was chosen over.
    if each(true, false) {
      run_all(["promote patio --over till"])
    } else {
      run_all(["promote patio --over bar", "ship bar till", "promote till", "ship till bar"])
    }

    run_all(["ship patio office", "promote office"])
    expect_choice_needed("office", "bar")
    expect_choice_needed("bar", "office")
  })
}

test "the manager can choose again, the other way" {
  with_rivals(() => {
    run_all(["promote bar --over patio", "promote patio --over bar"])
    reason = "bar is in an earlier term than patio. Ship the current primary to bar"
    expect_refusal("ship bar patio", reason)
    _ = ok("ship patio bar")
    expect untimed(ok("stranded bar")) == ["#1 position 5, term 3: Satay: price 8.50 -> 9.00"]
  })
}

test "a primary in a later term isn't promoted over a copy that's no rival" {
  with_rivals(() => {
    _ = ok("init unrelated")
    other = each("office", "till", "unrelated")
    expect ok("promote bar --over {other}") == "bar is already a primary, at position 5, term 3\n"
  })
}

const tied = "b and c have different histories in the same term. Choose one with "
  + "`promote WINNER --over LOSER`, and ship from the winner"

test "the manager chooses between two replicas that were promoted to the same term" {
  with_primary(() => {
    run_all(["ship a b", "ship a c", "promote b", "promote c", "warn c Satay peanut"])

    expect_refusal("ship b c", tied)
    expect ok("promote b --over c") == "position 4, term 3: became the primary\n"
    _ = ok("ship b c")
    expect untimed(ok("stranded c")) == ["#1 position 4, term 2: Satay: warning added: peanut"]
  })
}

test "a primary restored from a backup is told apart, with the same numbers in the same term" {
  with_primary(() => {
    copy_folder("a", "b")
    run_all(["warn a Satay peanut", "ship a c", "price b Satay 9"])
    expect_refusal("ship b c", tied)

    _ = ok("promote b --over c")
    _ = ok("ship b c")
    expect untimed(ok("stranded c")) == ["#1 position 3, term 1: Satay: warning added: peanut"]
  })
}

// The rest of this file tests rule 6 of NOTES.md from what `log` prints, without regard to terms or
// to who is whose rival.

// A promotion that was made over another copy, and that copy's log at the time.
data Choice { promotion: Text, losing_log: List<Text> }

fn log_of(folder: Str) -> List<Text> { ok("log {folder}").lines().map(line => "{line}") }

// Returns whether the shipment went ahead.
fn ship_without_harm(from: Str, to: Str, choices: [Choice]) -> Bool {
  before = log_of(to)
  outcome = run_command("ship {from} {to}")
  after = log_of(to)
  expect (outcome.exit_code, after) == (0, log_of(from))
    or (outcome.exit_code, after) == (1, before)

  for lost in before.filter(line => not after.has(line)) {
    if lost.ends_with("became the primary") {
      expect choices.any(choice => after.has(choice.promotion) and choice.losing_log.has(lost))
    } else {
      expect ok("stranded {to}").contains(lost)
    }
  }

  outcome.exit_code == 0
}

fn choose(winner: Str, loser: Str, edit choices: List<Choice>) {
  (size, losing_log) = (log_of(winner).size, log_of(loser))
  _ = ok("promote {winner} --over {loser}")
  for promotion in log_of(winner)[size..] { choices.push(Choice { promotion, losing_log }) }
}

test "in any failovers, only the manager's choice undoes a promotion, and a choice always works" {
  set_time_limit(120s)
  var rng = random.new(u64(each(0..8))), choices = List<Choice>()
  folders = ["a", "b", "c", "d", "e"]
  with_machine(() => {
    run_all(["init a", "add a Satay 0", "ship a b", "ship a c", "ship a d", "ship a e"])
    for step in 1..=150 {
      (one, other) = (folders[rng.below(5)], folders[rng.below(5)])
      match rng.below(10) {
        0 | 1 | 2 => run_all(["promote {one}", "price {one} Satay {step}"])
        3 => choose(one, other, edit choices)
        4 => {
          choose(one, other, edit choices)
          expect ship_without_harm(one, other, choices)
        }
        else => _ = ship_without_harm(one, other, choices)
      }
    }
  })
}
