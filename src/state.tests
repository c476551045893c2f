import ./menu { Dish }

fn stamp(id: Int) -> Stamp { Stamp { id, time: Moment.epoch() } }

// A copy that keeps its log in memory.
data Node { state: State = State {}, log: List<Entry> = [] }

fn Node.promote(edit self, id: Int) { @log.push(@state.promote(stamp(id))) }

fn Node.change(edit self, name: Str, request: Edit, id: Int) {
  @log.push(@state.edit_dish(name, request, stamp(id)) else panic("the edit changes something"))
}

fn primary_with_satay() -> Node {
  var node = Node {}
  node.promote(1)
  node.change("Satay", :add(8.50, ["soy"]), 2)
  node.change("Satay", :warn(["peanut"]), 3)
  node
}

test "a replica that applies the log has the primary's menu and position" {
  primary = primary_with_satay()
  var replica = State {}
  for entry in primary.log { replica.apply(entry) }
  expect replica.position == Position { number: 3, term: 1, id: 3 }
  expect replica.menu.dish("Satay") == Dish { price: 8.50, allergens: ["soy", "peanut"] }
  expect replica.menu == primary.state.menu and replica.role is :replica
}

test "an entry can't be skipped or applied twice" {
  log = primary_with_satay().log
  var replica = State {}
  replica.apply(log[0])
  expect replica.apply(log[0]) fails Misfit { number: 1 }
  expect replica.apply(log[2]) fails Misfit { number: 3 }
}

test "an entry with the right number from another history is refused" {
  var other = Node {}
  other.promote(99)
  expect other.state.apply(primary_with_satay().log[1]) fails Misfit { number: 2 }
}

test "only a primary takes edits" {
  var replica = State {}
  expect replica.edit_dish("Soup", :add(4, []), stamp(1)) fails NotPrimary {}
}
