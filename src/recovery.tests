import random
import ./menu { Dish, Edit, Price }
import ./redo { tart }

const stamp = Stamp { id: 1, time: Moment.epoch() }
const prices: List<Price> = [5, 6, 7]

// Makes edits with so few prices and warnings that they often reverse each other. Returns the
// entries of those that changed something.
fn edit_at_random(
  edit state: State,
  count: Int,
  spellings: [Str],
  edit rng: random.Rng,
) -> List<Entry> {
  var entries = List<Entry>()
  for _ in 0..count {
    price = prices[rng.below(3)]
    allergen: Text = ["egg", "soy"][rng.below(2)]
    request: Edit = match rng.below(8) {
      0 => :add(price, [])
      1 => :add(price, [allergen])
      2..=4 => :reprice(price)
      5 => :warn([allergen])
      6 => :unwarn(allergen)
      else => :remove
    }

    name = spellings[rng.below(spellings.size)]
    if (state.edit_dish(name, request, stamp) catch _ { none }) is some(entry) {
      entries.push(entry)
    }
  }

  entries
}

// `last_left` is the old primary as its stranded changes left it.
data Failover {
  last_left: State,
  stranded: List<Stranded>,
  primary: State,
  history: List<Entry> = [],
}

// Both primaries edit the dishes that they start with. The changes may be numbered out of order.
fn random_failover(dishes: [Str], edit rng: random.Rng) -> Failover {
  var last_left = State.new()
  _ = last_left.promote(stamp)
  for name in dishes {
    added = Change { name, before: none, after: tart(5, ["egg"]) }
    last_left.apply(last_left.position.next_entry(1, stamp, :changed(added)))
  }

  var primary = copy last_left
  _ = primary.promote(stamp)
  spellings = dishes + ["TART"]
  _ = edit_at_random(edit primary, rng.below(5), spellings, edit rng)
  made = edit_at_random(edit last_left, rng.below(14), spellings, edit rng)
  first = rng.below(made.size + 1)
  stranded = List.filled_by(made.size, at => Stranded {
    number: at + 1,
    entry: made[(first + at) % made.size],
  })

  Failover { last_left, stranded, primary }
}

fn Failover.numbers(self) -> List<Size> { @stranded.map(change => change.number) }

fn Failover.recover(edit self, approved: [Size]) {
  stamps = @stranded.map(_ => stamp)
  @history.append(recover_all(edit @primary, @history, @stranded, approved, stamps).entries)
}

// An older copy may list two dishes whose names match.
test "repeating a recover leaves the dishes as they were" {
  var rng = random.new(u64(each(0..20)))
  dishes: [Str] = each(["Tart"][..], ["Tart", "tart"][..])
  for _ in 0..500 {
    var failover = random_failover(dishes, edit rng)
    approved = failover.numbers().filter(_ => rng.below(2) == 0)
    failover.recover(approved)
    once = copy failover.primary.menu
    failover.recover(approved)
    expect failover.primary.menu == once
  }
}

fn Menu.tart(self) -> Dish? { @dish(@spelling_of("Tart")) }

test "in whatever order they're approved, old changes don't undo what the manager did last" {
  var rng = random.new(u64(each(0..20)))
  for _ in 0..500 {
    var failover = random_failover(["Tart"], edit rng)
    for _ in 0..2 {
      failover.recover(failover.numbers().filter(_ => rng.below(2) == 0))
    }

    failover.recover(failover.numbers())

    wanted = failover.last_left.menu.tart() else continue
    changes = failover.stranded.map(
      stranded => stranded.entry.original()?.change else panic("each is a change")
    )
    listed = failover.primary.menu.tart() else {
      expect changes.all(change => change.before is not none)
      continue
    }

    for allergen in wanted.allergens {
      if changes.any(change => change.added_warnings().has(allergen)) {
        expect listed.allergens.has(allergen)
      }
    }

    // An add keeps the listed price, so only a list without one has to end at the last price.
    if changes.all(change => change.before is not none)
        and changes.any(change => change.before?.price != change.after?.price) {
      expect listed.price == wanted.price
    }
  }
}

test "a price change that an older copy lists twice doesn't make itself outdated" {
  var old_primary = State.new()
  _ = old_primary.promote(stamp)
  _ = old_primary.edit_dish("Tart", :add(5, []), stamp)
  var primary = copy old_primary
  _ = primary.promote(stamp)
  _ = primary.edit_dish("Tart", :reprice(7), stamp)
  entry = old_primary.edit_dish("Tart", :reprice(6), stamp) else panic("the price is new")

  twice = [Stranded { number: 1, entry }, Stranded { number: 2, entry }]
  expect recover_all(edit primary, [], twice, [], [stamp, stamp]).entries.is_empty()
  _ = recover_all(edit primary, [], twice, [each(1, 2)], [stamp, stamp])
  expect primary.menu.tart() == tart(6, [])
}
