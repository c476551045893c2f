import ./history { Original }
import ./menu { Change, Dish }

fn stamp(id: Int) -> Stamp { Stamp { id, time: Moment.epoch() } }

// A copy that keeps its log in memory.
data Node { state: State = State {}, log: List<Entry> = [] }

fn Node.promote(edit self, id: Int) { @log.push(@state.promote(stamp(id))) }

fn Node.change(edit self, name: Str, request: Edit, id: Int) {
  @log.push(@state.edit_dish(name, request, stamp(id)) else panic("the edit changes something"))
}

fn primary_with_satay() -> Node {
  var node = Node {}
  node.promote(1)
  node.change("Satay", :add(8.50, ["soy"]), 2)
  node.change("Satay", :warn(["peanut"]), 3)
  node
}

test "a replica that applies the log has the primary's menu and position" {
  primary = primary_with_satay()
  var replica = State {}
  for entry in primary.log { replica.apply(entry) }
  expect replica.position == Position { number: 3, term: 1, id: 3 }
  expect replica.menu.dish("Satay") == Dish { price: 8.50, allergens: ["soy", "peanut"] }
  expect replica.menu == primary.state.menu and replica.role is :replica
}

test "an entry can't be skipped or applied twice" {
  log = primary_with_satay().log
  var replica = State {}
  replica.apply(log[0])
  expect replica.apply(log[0]) fails Misfit { number: 1 }
  expect replica.apply(log[2]) fails Misfit { number: 3 }
}

test "an entry with the right number from another history is refused" {
  var other = Node {}
  other.promote(99)
  expect other.state.apply(primary_with_satay().log[1]) fails Misfit { number: 2 }
}

test "only a primary takes edits" {
  var replica = State {}
  expect replica.edit_dish("Soup", :add(4, []), stamp(1)) fails NotPrimary {}
}

// Logs a recovery of the entry that does just what it did.
fn Node.recover(edit self, entry: Entry, id: Int) {
  :changed(change) = entry.event else panic("only a change is recovered")
  var recovery = @state.position.next_entry(@state.position.term, stamp(id), entry.event)
  recovery.recovers = Frozen.of(Original {
    position: entry.position,
    follows: entry.follows,
    time: entry.time,
    change,
  })

  @state.apply(recovery)
  @log.push(recovery)
}

// Takes over from the first two entries of this log, in a term above `rival_term`.
fn successor(log: [Entry], rival_term: Size, over: [Position]) -> Node {
  var node = Node { log: log[..2] }
  for entry in log[..2] { node.state.apply(entry) }
  node.log.push(node.state.promote(stamp(10 * rival_term), rival_term, over))
  node
}

fn Node.follow(edit self, other: Node) -> Reconciled {
  fork = Fork { shared: @log[1].position, ours: @log[2..], theirs: other.log[2..] }
  @log = other.log
  @state.follow(fork)
}

test "a change is closed by its recovery, and is set aside in that one's place if it's undone" {
  var first = primary_with_satay()
  peanut = first.log[2]
  var second = successor(first.log, 1, [])
  second.recover(peanut, 11)
  expect first.follow(second)
    == Reconciled { set_aside: [Stranded { number: 1, entry: peanut }], closed: [1] }
  expect first.state.stranded.is_empty()

  third = successor(first.log, 2, [second.log[2].position])
  _ = first.follow(third)
  expect first.state.stranded == [Stranded { number: 2, entry: peanut }]
  expect first.state.menu == third.state.menu
}

test "a recovery can't be read if its original is for another dish, or lacks one of its warnings" {
  log = primary_with_satay().log
  var second = successor(log, 1, [])
  second.recover(log[2], 11)
  saved = json.encode(second.log[3])
  expect json.try_decode<Entry>(saved) == second.log[3]

  (recovery, some(original)) = saved.cut_text("recovers") else panic("it names its original")
  altered = original.replace(each("Satay", "peanut"), "rice")
  expect json.try_decode<Entry>("{recovery}recovers{altered}") is none
}
