// Copies that were promoted without knowing of each other, and the manager's choice between them.
import random
import server/scenarios { run_command }
import ./main
import ./scene { files_of, ok, untimed }

with scenarios

fn run_all(commands: [Str]) {
  for command in commands { _ = ok(command) }
}

// bar was the primary in term 3. patio missed two promotions, so it took over in term 2.
fn with_rivals(story: fn()) {
  scenarios.run(main.main, autostart: false, () => {
    run_all(["init office", "add office Satay 8.50 soy", "ship office patio", "ship office till"])
    run_all(["promote till", "ship till bar", "promote bar", "price bar Satay 9"])
    run_all(["promote patio", "warn patio Satay peanut"])
    story()
  })
}

fn expect_choice_needed(from: Str, to: Str) {
  before = files_of(from) + files_of(to)
  outcome = run_command("ship {from} {to}")
  expect outcome.exit_code == 1 and outcome.stdout == ""
  expect outcome.stderr.contains("`promote WINNER --over LOSER`")
  expect files_of(from) + files_of(to) == before
}

test "neither rival overwrites the other until the manager chooses, whatever their terms" {
  (from, to) = each(("bar", "patio"), ("patio", "bar"))
  with_rivals(() => expect_choice_needed(from, to))
}

test "the manager can choose the rival whose term is already higher" {
  with_rivals(() => {
    expect ok("promote bar --over patio") == "position 6, term 4: became the primary\n"
    expect ok("promote bar --over patio") == "bar is already a primary, at position 6, term 4\n"
    expect untimed(ok("ship bar patio")) == [
      "the histories parted after position 2, term 1",
      "undid and set aside 1 stranded change:",
      "#1 position 4, term 2: Satay: warning added: peanut",
      "shipped 4 entries: patio is a replica at position 6, term 4",
    ]
  })
}

// The rest of this file tests rules 6 and 8 of NOTES.md from what `log` prints, without regard to
// terms or to who is whose rival.

// A promotion that was made over another copy, and that copy's log at the time.
data Choice { promotion: Text, losing_log: List<Text> }

fn log_of(folder: Str) -> List<Text> { ok("log {folder}").lines().map(line => "{line}") }

// Returns whether the shipment went ahead.
fn ship_without_harm(from: Str, to: Str, choices: [Choice]) -> Bool {
  before = log_of(to)
  outcome = run_command("ship {from} {to}")
  after = log_of(to)
  expect (outcome.exit_code, after) == (0, log_of(from))
    or (outcome.exit_code, after) == (1, before)

  for lost in before.filter(line => not after.has(line)) {
    if lost.ends_with("became the primary") {
      expect choices.any(choice => after.has(choice.promotion) and choice.losing_log.has(lost))
    } else {
      expect ok("stranded {to}").contains(lost)
    }
  }

  outcome.exit_code == 0
}

fn choose(winner: Str, loser: Str, edit choices: List<Choice>) {
  (size, losing_log) = (log_of(winner).size, log_of(loser))
  _ = ok("promote {winner} --over {loser}")
  for promotion in log_of(winner)[size..] { choices.push(Choice { promotion, losing_log }) }
}

test "in any failovers, only the manager's choice undoes a promotion, and a choice always works" {
  set_time_limit(120s)
  var rng = random.new(u64(each(0..8))), choices = List<Choice>()
  folders = ["a", "b", "c", "d", "e"]
  scenarios.run(main.main, autostart: false, () => {
    run_all(["init a", "add a Satay 0", "ship a b", "ship a c", "ship a d", "ship a e"])
    for step in 1..=150 {
      (one, other) = (folders[rng.below(5)], folders[rng.below(5)])
      match rng.below(10) {
        0 | 1 | 2 => run_all(["promote {one}", "price {one} Satay {step}"])
        3 => choose(one, other, edit choices)
        4 => {
          choose(one, other, edit choices)
          expect ship_without_harm(one, other, choices)
        }
        else => _ = ship_without_harm(one, other, choices)
      }
    }
  })
}
