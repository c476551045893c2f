// Compares the program with a slow, plain model of the spec. The model keeps whole histories in
// memory, replays them from the start, never undoes anything, and calls none of the program's code.
import random
import server/scenarios { run_command }
import ./main
import ./scene { ok, untimed }

with scenarios

type Folder = a | b | c
type Food = curry | satay
type Allergen = egg | peanut
type Action = add | price | warn(Allergen) | unwarn(Allergen) | remove

type Step =
  | act(Folder, Food, Action)
  | ship(Folder, Folder)
  | promote(Folder, over: Folder?)
  | dismiss_oldest(Folder)

// Each record has the serial number of the step that made it, which is also the price that it sets.
data Record { serial: Int, term: Int, action: (Food, Action)? }
data Served { price: Int, allergens: List<Text> }
data SetAside { number: Int, position: Int, record: Record }

data Site {
  is_primary: Bool = false,
  history: List<Record> = [Record { serial: 0, term: 1, action: none }],
  set_aside: List<SetAside> = [],
  set_aside_ever: Int = 0,
}

fn Site.term(self) -> Int { @history[@history.size - 1].term }

fn Site.served(self, food: Food) -> Served? {
  var served: Served? = none
  for record in @history {
    (target, action) = record.action else continue
    if target != food { continue }
    var dish = served else Served { price: record.serial, allergens: [] }
    match action {
      :add | :price | :remove => dish.price = record.serial
      :warn(allergen) => dish.allergens.push(allergen.name)
      :unwarn(allergen) => dish.allergens.retain(other => other != allergen.name)
    }

    served = if action is :remove { none } else { dish }
  }

  served
}

fn Site.warns(self, food: Food, allergen: Allergen) -> Bool {
  @served(food) is some(dish) and dish.allergens.has(allergen.name)
}

// The methods that stand for commands return whether the command is allowed.
fn Site.act(edit self, food: Food, action: Action, serial: Int) -> Bool {
  if not @is_primary or (action is :add) != (@served(food) is none) { return false }
  if action is :unwarn(allergen) and not @warns(food, allergen) { return false }
  if action is :warn(allergen) and @warns(food, allergen) { return true }
  @history.push(Record { serial, term: @term(), action: (food, action) })
  true
}

fn Site.receive(edit self, source: Site) -> Bool {
  if source.history == @history { return true }
  is_only_behind = @history.all(record => source.history.has(record))
  if not is_only_behind and source.term() <= @term() { return false }

  for index, record in copy @history {
    if record.action is none or source.history.has(record) { continue }
    @set_aside_ever += 1
    @set_aside.push(SetAside { number: @set_aside_ever, position: index + 1, record })
  }

  (@history, @is_primary) = (source.history, false)
  true
}

fn Site.promote(edit self, rival_term: Int, serial: Int) {
  if @is_primary and @term() > rival_term { return }
  @history.push(Record { serial, term: max(@term(), rival_term) + 1, action: none })
  @is_primary = true
}

fn Site.expected_menu(self) -> List<Text> {
  role = if @is_primary { "primary" } else { "replica" }
  var lines: List<Text> = ["{role} at position {@history.size}, term {@term()}"]
  for food in Food.all {
    dish = @served(food) else continue
    allergens = dish.allergens.join(", ")
    warnings = if allergens == "" { "no warnings" } else { "contains {allergens}" }
    lines.push("{food.name} {dish.price}.00 {warnings}")
  }

  if not @set_aside.is_empty() {
    count = @set_aside.size.with_noun("stranded change", "stranded changes")
    lines.push("! {count} for the manager to read")
  }

  for change in @set_aside {
    if change.record.action is some((food, :warn(allergen))) and not @warns(food, allergen) {
      warning = "{food.name} may contain {allergen.name}"
      lines.push("! {warning}: that warning was set aside (#{change.number})")
    }
  }

  lines
}

fn expect_match(folder: Folder, site: Site) {
  shown = ok("menu {folder.name}").lines().map(line => line.words().list().join(" "))
  expect shown == site.expected_menu()

  if site.set_aside.is_empty() { return }
  listed = untimed(ok("stranded {folder.name}")).map(line => line.cut(':').0 + "")
  expect listed == site.set_aside.map(change => {
    "#{change.number} position {change.position}, term {change.record.term}"
  })
}

fn act_command(folder: Folder, food: Food, action: Action, serial: Int) -> Text {
  match action {
    :add => "add {folder.name} {food.name} {serial}"
    :price => "price {folder.name} {food.name} {serial}"
    :warn(allergen) => "warn {folder.name} {food.name} {allergen.name}"
    :unwarn(allergen) => "unwarn {folder.name} {food.name} {allergen.name}"
    :remove => "remove {folder.name} {food.name}"
  }
}

// Takes the step in the model. Returns its command, whether that's allowed, and the copy it's for.
fn take_step(edit sites: List<Site>, step: Step, serial: Int) -> (Text, Bool, Folder) {
  match step {
    :act(folder, food, action) => {
      is_allowed = sites[Int(folder)].act(food, action, serial)
      (act_command(folder, food, action, serial), is_allowed, folder)
    }
    :ship(from, to) => {
      source = sites[Int(from)]
      ("ship {from.name} {to.name}", sites[Int(to)].receive(source), to)
    }
    :promote(folder, over) => {
      rival_term = over.map(other => sites[Int(other)].term()) else 0
      sites[Int(folder)].promote(rival_term, serial)
      option = over.map(other => " --over {other.name}") else ""
      ("promote {folder.name}{option}", true, folder)
    }
    :dismiss_oldest(folder) => {
      edit site = sites[Int(folder)]
      has_one = not site.set_aside.is_empty()
      number = if has_one { site.set_aside.remove(0).number } else { site.set_aside_ever + 1 }
      ("dismiss {folder.name} {number}", has_one, folder)
    }
  }
}

// Returns how many changes were set aside along the way.
fn compare(steps: [Step]) -> Int {
  var sites: List<Site> = [Site { is_primary: true }, Site {}, Site {}]
  scenarios.run(main.main, autostart: false, () => {
    for command in ["init a", "ship a b", "ship a c"] { _ = ok(command) }
    for index, step in steps {
      (command, is_allowed, folder) = take_step(edit sites, step, index + 1)
      expect run_command(command).exit_code == if is_allowed { 0 } else { 1 }
      expect_match(folder, sites[Int(folder)])
    }

    for folder in Folder.all {
      expect_match(folder, sites[Int(folder)])
      _ = ok("check {folder.name}")
    }
  })

  sites.sum(site => site.set_aside_ever)
}

test "any commands match the model" (steps: List<Step>) {
  set_time_limit(120s)
  _ = compare(steps)
}

fn random_step(edit rng: random.Rng) -> Step {
  (folder, other) = (Folder.all[rng.below(3)], Folder.all[rng.below(3)])
  allergen = Allergen.all[rng.below(2)]
  actions: [Action] = [
    :add,
    :add,
    :price,
    :warn(allergen),
    :warn(allergen),
    :unwarn(allergen),
    :remove,
  ]
  match rng.below(20) {
    0 => :promote(folder, other)
    1 | 2 => :promote(folder, none)
    3 => :dismiss_oldest(folder)
    4..=7 => :ship(other, folder)
    else => :act(folder, Food.all[rng.below(2)], actions[rng.below(actions.size)])
  }
}

// Short generated runs seldom fail over twice, so these are long, and have to strand something.
test "long runs with many failovers match the model" {
  set_time_limit(120s)
  var rng = random.new(u64(each(0..8)))
  steps = List.filled_by(300, _ => random_step(edit rng))
  expect compare(steps) >= 10
}
