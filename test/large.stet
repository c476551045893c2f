// Runs the built program on far more than a restaurant has: 1,000 dishes, 200,000 changes, and
// 20,000 stranded ones. It prints how long each command takes. An argument multiplies the changes.
import error
import exec
import /src/history { Entry, Stamp, lead }
import /src/menu { Amount, Change, Dish }
import /src/store

const dish_count = 1000

// Commits many changes at once, since a command for each would take minutes.
fn add_changes(folder: Path, count: Int, allergen: Str) {
  require count > 0

  writer = store.open_to_write(folder)
  var state = copy writer.snapshot.state(), entries = List<Entry>()
  for index in 0..count {
    invariant entries.size == index
      and lead(writer.snapshot.state().position, entries, state.position)

    name = "Dish {index % dish_count}"
    after = Dish { price: Amount.units(state.position.number), allergens: ["soy", allergen] }
    change = Change { name, before: state.menu.dish(name), after }
    stamp = Stamp { id: Random.below(Int.max_value()), time: Clock.now() }
    entry = state.position.next_entry(state.position.term, stamp, :changed(change))
    state.apply(entry)
    entries.push(entry)
  }

  writer.commit(state, entries)
}

fn run(command: Command, expected: Str) {
  start = Clock.monotonic()
  output = exec.output(command, timeout: 5m, max_output_bytes: 1 << 32)
  if not output.contains(expected) { fail error.other("the output doesn't have: {expected}") }
  Console.print("{(Clock.monotonic() - start).ms()} ms: {expected}")
}

fn main() {
  program = Env.get("PROGRAM") else fail error.other("PROGRAM isn't set")
  scale = Env.args().first()?.to_int() else 1
  (shared, stranded) = (200_000 * scale, 20_000 * scale)

  run("{program} init a", "position 1,")
  add_changes("a", shared, "egg")
  run("{program} ship a b", "a replica at position {shared + 1},")
  run("{program} add a Satay 8.50 peanut", "position {shared + 2},")
  run("{program} ship a b", "shipped 1 entry")
  run("{program} menu b", "contains peanut")
  run("{program} free b peanut", "1,000 dishes free of peanut")
  run("{program} free b eggs", "! Dish 999 contains egg, which may mean eggs")
  run("{program} log b", "Satay: added")

  add_changes("a", stranded, "sesame")
  run("{program} promote b", "term 2")
  add_changes("b", stranded, "fish")
  run("{program} ship b a", "undid and set aside {stranded.with_commas()} stranded changes")
  run("{program} menu a", "! Dish 999 may contain sesame")
  run("{program} free a sesame", "1 dish free of sesame")
  slips = List.filled_by(stranded, index => "slip{index}")
  run("{program} free a {exec.any_argument(slips)}", "! Dish 999 may contain sesame")
  run("{program} stranded a", "#{stranded} ")
  run("{program} dismiss a 1 --anyway", "{(stranded - 1).with_commas()} stranded changes left")
  run("{program} check a", "matches the log at position {shared + stranded + 3}, term 2")

  // Now the two become rivals, and the one in the earlier term is chosen.
  run("{program} ship b c", "a replica at")
  run("{program} promote c", "term 3")
  add_changes("c", stranded, "milk")
  run("{program} promote a", "term 3")
  run("{program} ship a b", "shipped 1 entry")
  run("{program} promote b --anyway", "term 4")
  add_changes("b", stranded, "celery")
  run("{program} promote c --over b", "term 5: became")
  run("{program} promote c --over b", "already a primary")
  run("{program} ship c b", "undid and set aside {stranded.with_commas()} stranded changes")

  // The loser's changes are recovered and closed, and then a failover undoes the recoveries. Each
  // dish's first change swaps a warning and its last sets the price, and those between are
  // outdated.
  held = 2 * dish_count
  run("{program} ship c d", "a replica at")
  run("{program} recover b c", "{stranded - held} recovered, {held} held")
  numbers = List.filled_by(stranded, index => "{index + 1}")
  run("{program} recover b c --approve={exec.any_argument(numbers)}", "{held} recovered, 0 held")
  run("{program} recover b c", "#{stranded} already recovered")
  run("{program} ship c b", "closed {stranded.with_commas()} stranded changes")
  run("{program} promote d", "term 6")
  run("{program} ship d c", "undid and set aside {stranded.with_commas()} stranded changes")
  run("{program} promote c", "term 7")
  run(
    "{program} recover c c --approve={exec.any_argument(numbers)}",
    "{stranded} recovered, 0 held",
  )
  run("{program} stranded c", "no stranded changes")
  run("{program} check c", "matches the log")
}
