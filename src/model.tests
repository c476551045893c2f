// Compares the program with a slow, plain model of the spec. The model keeps whole histories in
// memory, replays them from the start, never undoes anything, and calls none of the program's code.
import random
import server/scenarios { run_command }
import ./scene { ok, run_all, untimed, with_machine }

with scenarios

type Folder = a | b | c
type Food = curry | satay
type Allergen = egg | nut | peanut
type Allergens = List<Allergen> where it.size <= 3  // These may repeat.
type Action = add(Allergens) | price | warn(Allergen, Allergens) | unwarn(Allergen) | remove

// How the manager types the dish and its allergens.
type Case = lower | upper

data Act { food: Food, case: Case, action: Action }

// Which of a copy's numbers the manager approves.
type Approval = nothing | odd | everything | unknown

type Step =
  | act(Folder, Act)
  | ship(Folder, Folder)
  | promote(Folder, over: Folder?)
  | recover(from: Folder, Folder, Approval)
  | dismiss_oldest(Folder, anyway: Bool)
  | dismiss_newest(Folder, anyway: Bool)

// Each record has the serial number of the step that made it, which is also the price that it sets.
// One with no act is a promotion, and `over` has the whole history of the copy that it was made
// over.
data Record { serial: Int, term: Int, act: Act?, over: List<Int> = [], recovery: Recovery? = none }
data Served { name: Text, price: Int, allergens: List<Allergen> = [] }

// A change as it was first made. The dish is as it was spelled then, and `warnings` are those that
// it didn't have before.
data Made {
  serial: Int,
  term: Int,
  position: Int,
  what: Text,
  act: Act,
  before: Served,
  after: Served,
  warnings: List<Allergen>,
}

data Recovery { made: Made, leaves: Served? }
data SetAside { number: Int, made: Made }

data Site {
  is_primary: Bool = false,
  history: List<Record> = [Record { serial: 0, term: 1, act: none }],
  set_aside: List<SetAside> = [],
  set_aside_ever: Int = 0,
}

fn Site.term(self) -> Int { @history[@history.size - 1].term }

fn Site.promotions(self) -> List<Record> { @history.filter(record => record.act is none) }

fn Site.has_change(self, made: Made) -> Bool {
  @history.any(record => record.serial == made.serial or record.recovery?.made == made)
}

fn Site.is_rival_of(self, other: Site) -> Bool {
  @promotions().any(record => not other.history.has(record))
    and other.promotions().any(record => not @history.has(record))
}

fn Site.was_chosen_over(self, other: Site) -> Bool {
  latest = other.promotions().last()?.serial else panic("a history begins with a promotion")
  @promotions().any(record => record.over.has(latest))
}

fn Case.typed(self, word: Str) -> Text {
  if self is :upper { word.upper_ascii() } else { word }
}

fn Action.given(self) -> List<Allergen> {
  match self {
    :add(allergens) => allergens
    :warn(first, others) => [first] + others
    else => []
  }
}

fn served(history: [Record], food: Food) -> Served? {
  var found: Served? = none
  for record in history {
    act = record.act else continue
    if act.food != food { continue }
    if record.recovery is some(recovery) {
      found = recovery.leaves
      continue
    }

    var dish = found else Served { name: act.case.typed(food.name), price: record.serial }
    if act.action is :price { dish.price = record.serial }
    if act.action is :unwarn(allergen) { dish.allergens.retain(other => other != allergen) }
    for allergen in act.action.given() { dish.allergens.push_unique(allergen) }
    found = if act.action is :remove { none } else { dish }
  }

  found
}

fn Site.served(self, food: Food) -> Served? { served(@history, food) }

fn listed(allergens: [Allergen]) -> Text { allergens.map(allergen => allergen.name).join(", ") }

fn Served.warnings(self) -> Text {
  if @allergens.is_empty() { "no warnings" } else { "contains {listed(@allergens)}" }
}

// What the manager should get to read about the last record of this history.
fn made_last(history: [Record], act: Act) -> Made {
  last = history[history.size - 1]
  if last.recovery is some(recovery) { return recovery.made }

  before = served(history[..history.size - 1], act.food) else Served { name: "", price: 0 }
  after = served(history, act.food) else before
  warnings = after.allergens.filter(allergen => not before.allergens.has(allergen))
  what = match act.action {
    :add(_) => "added at {after.price}.00 ({after.warnings()})"
    :price => "price {before.price}.00 -> {after.price}.00"
    :warn(_, _) => "warning added: {listed(warnings)}"
    :unwarn(allergen) => "warning taken off: {allergen.name}"
    :remove => "removed (was {before.price}.00, {before.warnings()})"
  }

  Made {
    serial: last.serial,
    term: last.term,
    position: history.size,
    what: "{after.name}: {what}",
    act,
    before,
    after,
    warnings,
  }
}

fn Made.place(self) -> Text { "position {@position}, term {@term}" }

fn SetAside.order(self) -> (Int, Int, Int) { (@made.term, @made.position, @number) }

fn Site.warns(self, food: Food, allergen: Allergen) -> Bool {
  @served(food) is some(dish) and dish.allergens.has(allergen)
}

// The methods that stand for commands return whether the command is allowed.
fn Site.act(edit self, act: Act, serial: Int) -> Bool {
  Act { food, action, .. } = act
  if not @is_primary or (action is :add(_)) != (@served(food) is none) { return false }
  if action is :unwarn(allergen) and not @warns(food, allergen) { return false }
  if action is :warn(_, _) and action.given().all(allergen => @warns(food, allergen)) {
    return true
  }

  @history.push(Record { serial, term: @term(), act })
  true
}

// Returns the numbers that it closes, or none if it's refused.
fn Site.receive(edit self, source: Site) -> List<Int>? {
  if source.history == @history { return [] }
  is_only_behind = @history.all(record => source.history.has(record))
  wins = if @is_rival_of(source) { source.was_chosen_over(self) } else { source.term() > @term() }
  if not is_only_behind and not wins { return none }

  for index, record in copy @history {
    act = record.act else continue
    if source.history.has(record) { continue }
    @set_aside_ever += 1
    @set_aside.push(SetAside {
      number: @set_aside_ever,
      made: made_last(@history[..index + 1], act),
    })
  }

  (@history, @is_primary) = (source.history, false)
  @close()
}

fn Site.close(edit self) -> List<Int> {
  closed = @set_aside.filter(change => @has_change(change.made))
  @set_aside.retain(change => not closed.has(change))
  closed.map(change => change.number)
}

type Verdict = does(Text, leaves: Served?) | held(Text)

// README.md's table of what `recover` does, from its third row on. `Site.judge` has the first two.
fn verdict(made: Made, found: Served?, is_approved: Bool) -> Verdict {
  action = made.act.action
  if action is :add(_) and found is none { return :does(made.what, made.after) }
  var dish = found else {
    return if action is :remove {
      :does("{made.after.name}: no change", none)
    } else {
      :held("not on the menu")
    }
  }

  missing = made.warnings.filter(allergen => not dish.allergens.has(allergen))
  is_done = match action {
    :add(_) | :warn(_, _) => missing.is_empty()
    :price => dish.price == made.after.price
    :unwarn(allergen) => not dish.allergens.has(allergen)
    :remove => false
  }

  if is_done { return :does("{dish.name}: no change", dish) }
  match action {
    :add(_) | :warn(_, _) => {
      dish.allergens.extend(missing)
      :does("{dish.name}: warning added: {listed(missing)}", dish)
    }
    :price if dish.price == made.before.price or is_approved => {
      what = "{dish.name}: price {dish.price}.00 -> {made.after.price}.00"
      :does(what, Served { ..dish, price: made.after.price })
    }
    :price => :held("the price is now {dish.price}.00")
    :unwarn(allergen) if is_approved => {
      dish.allergens.retain(other => other != allergen)
      :does("{dish.name}: warning taken off: {allergen.name}", dish)
    }
    :remove if is_approved =>
      :does("{dish.name}: removed (was {dish.price}.00, {dish.warnings()})", none)
    :unwarn(_) | :remove => :held("needs approval")
  }
}

fn SetAside.outdates(self, earlier: SetAside) -> Bool {
  @order() > earlier.order()
    and @made.act.food == earlier.made.act.food
    and match earlier.made.act.action {
      :unwarn(allergen) => @made.warnings.has(allergen)
      :remove => @made.act.action is :add(_)
      :price => @made.act.action is :price | :add(_)
      :add(_) | :warn(_, _) => false
    }
}

// Returns what the change's line says after its number.
fn Site.judge(edit self, change: SetAside, from: Site, approved: [Int], serial: Int) -> Text {
  SetAside { number, made } = change
  if @has_change(made) { return "already recovered" }

  found = @served(made.act.food)
  is_outdated =
    verdict(made, found, false) is :held(_) and from.set_aside.any(other => other.outdates(change))
  no_change = Verdict.does("{found?.name else made.after.name}: no change", found)
  match if is_outdated { no_change } else { verdict(made, found, approved.has(number)) } {
    :held(why) => "held: {made.what} ({why})"
    :does(what, leaves) => {
      recovery = Recovery { made, leaves }
      @history.push(Record { serial, term: @term(), act: made.act, recovery })
      "position {@history.size}, term {@term()}: {what} (recovered)"
    }
  }
}

// Returns the lines that it prints, or none if it's refused.
fn Site.recover(edit self, from: Site, approved: [Int], serial: Int) -> List<Text>? {
  if not @is_primary or approved.any(number => number > from.set_aside_ever) { return none }
  if from.history.any(record => not @history.has(record)) { return none }

  var said: Map<Int, Text> = Map.of(from.set_aside, change => (change.number, ""))
  changes = from.set_aside.sorted_by(change => change.order())
  for change in changes { said[change.number] = @judge(change, from, approved, serial) }
  for change in changes {
    if not said.get_or_insert(change.number, "").ends_with("(not on the menu)") { continue }
    said[change.number] = @judge(change, from, approved, serial)
  }

  _ = @close()
  recovered = said.count((_, line) => line.starts_with("position"))
  held = said.count((_, line) => line.starts_with("held"))
  said.map((number, line) => "#{number} {line}") + ["{recovered} recovered, {held} held"]
}

fn Site.numbers_for(self, approval: Approval) -> List<Int> {
  given = List.filled_by(@set_aside_ever, index => index + 1)
  match approval {
    :nothing => []
    :odd => given.filter(number => number % 2 == 1)
    :everything => given
    :unknown => given + [@set_aside_ever + 1]
  }
}

fn Site.promote(edit self, loser: Site?, serial: Int) {
  rival_term = loser?.term() else 0
  is_new_choice = loser is some(other) and @is_rival_of(other) and not @was_chosen_over(other)
  if @is_primary and @term() > rival_term and not is_new_choice { return }

  over = loser.map(other => other.history.map(record => record.serial)) else []
  @history.push(Record { serial, term: max(@term(), rival_term) + 1, act: none, over })
  @is_primary = true
}

fn Site.dismiss(edit self, at: Int, anyway: Bool) -> Bool {
  made = @set_aside.get(at)?.made else return false
  is_shown = made.warnings.any(allergen => not @warns(made.act.food, allergen))
  if is_shown and not anyway { return false }

  _ = @set_aside.remove(at)
  true
}

fn Site.expected_menu(self) -> List<Text> {
  role = if @is_primary { "primary" } else { "replica" }
  var lines: List<Text> = ["{role} at position {@history.size}, term {@term()}"]
  for food in Food.all {
    dish = @served(food) else continue
    lines.push("{dish.name} {dish.price}.00 {dish.warnings()}")
  }

  if not @set_aside.is_empty() {
    count = @set_aside.size.with_noun("stranded change", "stranded changes")
    lines.push("! {count} for the manager to read")
  }

  lines + @may_contain_lines((_, _) => true)
}

fn Site.may_contain_lines(self, is_wanted: fn(Food, Allergen) -> Bool) -> List<Text> {
  var lines = List<Text>()
  for change in @set_aside {
    food = change.made.act.food
    for allergen in change.made.warnings {
      if @warns(food, allergen) or not is_wanted(food, allergen) { continue }
      warning = "{change.made.after.name} may contain {allergen.name}"
      lines.push("! {warning}: that warning was set aside (#{change.number})")
    }
  }

  lines
}

// Whether the dish has the warning, or a change that gave it one is set aside.
fn Site.may_harm(self, food: Food, allergen: Allergen) -> Bool {
  @warns(food, allergen)
    or @set_aside.any(change => change.made.act.food == food and change.made.warnings.has(allergen))
}

fn Site.expected_free(self, typed: [Allergen]) -> List<Text> {
  var named = List<Allergen>()
  for allergen in typed { named.push_unique(allergen) }

  var lines = copy @expected_menu()[..1], safe = List<Food>()
  for food in Food.all {
    dish = @served(food) else continue
    if named.any(allergen => @may_harm(food, allergen)) { continue }
    safe.push(food)
    lines.push("{dish.name} {dish.price}.00 {dish.warnings()}")
  }

  lines.push("{safe.size} {if safe.size == 1 { "dish" } else { "dishes" }} free of {listed(named)}")
  for allergen in named {
    if Food.all.any(food => @may_harm(food, allergen)) { continue }
    lines.push("! no dish has a warning for {allergen.name}: check the spelling")
  }

  for food in safe {
    dish = @served(food) else continue
    for warning in dish.allergens {
      like = named.first_where(
        allergen => allergen.name.contains(warning.name) or warning.name.contains(allergen.name)
      ) else continue
      lines.push("! {dish.name} contains {warning.name}, which may mean {like.name}")
    }
  }

  lines + @may_contain_lines((food, allergen) => safe.has(food) or named.has(allergen))
}

fn unpadded(output: Str) -> List<Text> { output.lines().map(line => line.words().list().join(" ")) }

// Asks about one to three allergens, which may repeat.
fn expect_free_match(folder: Folder, site: Site, serial: Int) {
  var rng = random.new(u64(serial))
  typed = List.filled_by(1 + rng.below(3), _ => random_allergen(edit rng))
  words = typed.map(allergen => Case.all[rng.below(2)].typed(allergen.name))
  expect unpadded(ok("free {folder.name} {words.join(" ")}")) == site.expected_free(typed)
}

fn expect_match(folder: Folder, site: Site) {
  expect unpadded(ok("menu {folder.name}")) == site.expected_menu()

  if site.set_aside.is_empty() { return }
  lines = site.set_aside.map(change => "#{change.number} {change.made.place()}: {change.made.what}")
  expect untimed(ok("stranded {folder.name}")) == lines
}

fn act_command(folder: Folder, act: Act, serial: Int) -> Text {
  dish = "{folder.name} {act.case.typed(act.food.name)}"
  given = act.action.given().map(allergen => " {act.case.typed(allergen.name)}").join("")
  match act.action {
    :add(_) => "add {dish} {serial}{given}"
    :price => "price {dish} {serial}"
    :warn(_, _) => "warn {dish}{given}"
    :unwarn(allergen) => "unwarn {dish} {act.case.typed(allergen.name)}"
    :remove => "remove {dish}"
  }
}

// Runs the command, and returns the lines that it prints.
fn run(command: Str, is_allowed: Bool) -> List<Text> {
  outcome = run_command(command)
  expect outcome.exit_code == if is_allowed { 0 } else { 1 }
  untimed(outcome.stdout)
}

fn expect_closing(lines: [Text], closed: [Int]) {
  expect lines.count(line => line.starts_with("closed")) == min(closed.size, 1)
  if closed.is_empty() { return }

  count = closed.size.with_noun("stranded change", "stranded changes")
  expect lines[lines.size - 2] == "closed {count}: {closed.map(number => "#{number}").join(", ")}"
}

// Takes the step in both the model and the program, and returns the copy that it's for.
fn take_step(edit sites: List<Site>, step: Step, serial: Int) -> Folder {
  match step {
    :act(folder, act) => {
      _ = run(act_command(folder, act, serial), sites[Int(folder)].act(act, serial))
      folder
    }
    :ship(from, to) => {
      source = sites[Int(from)]
      closed = sites[Int(to)].receive(source)
      expect_closing(run("ship {from.name} {to.name}", closed is not none), closed else [])
      to
    }
    :promote(folder, over) => {
      loser = over.map(other => sites[Int(other)])
      sites[Int(folder)].promote(loser, serial)
      option = over.map(other => " --over {other.name}") else ""
      _ = run("promote {folder.name}{option}", true)
      folder
    }
    :recover(from, folder, approval) => {
      source = sites[Int(from)]
      approved = source.numbers_for(approval)
      lines = sites[Int(folder)].recover(source, approved, serial)
      options = approved.map(number => " --approve {number}").join("")
      expect run("recover {from.name} {folder.name}{options}", lines is not none) == (lines else [])
      folder
    }
    :dismiss_oldest(folder, anyway) | :dismiss_newest(folder, anyway) => {
      edit site = sites[Int(folder)]
      at = if step is :dismiss_oldest(_, _) { 0 } else { site.set_aside.size - 1 }
      number = site.set_aside.get(at)?.number else site.set_aside_ever + 1
      option = if anyway { " --anyway" } else { "" }
      _ = run("dismiss {folder.name} {number}{option}", site.dismiss(at, anyway))
      folder
    }
  }
}

// How much a run has tried.
data Tally { set_aside: Int, recoveries_undone: Int }

fn Site.recoveries(self) -> List<Record> { @history.filter(record => record.recovery is not none) }

fn compare(steps: [Step]) -> Tally {
  var sites: List<Site> = [Site { is_primary: true }, Site {}, Site {}], recoveries_undone = 0
  with_machine(() => {
    run_all(["init a", "ship a b", "ship a c"])
    for index, step in steps {
      recoveries = sites.map(site => site.recoveries())
      folder = take_step(edit sites, step, index + 1)
      site = sites[Int(folder)]
      expect_match(folder, site)
      expect_free_match(folder, site, index)
      recoveries_undone += recoveries[Int(folder)].count(record => not site.history.has(record))
    }

    for folder in Folder.all {
      expect_match(folder, sites[Int(folder)])
      _ = ok("check {folder.name}")
    }
  })

  Tally { set_aside: sites.sum(site => site.set_aside_ever), recoveries_undone }
}

test "any commands match the model" (steps: List<Step>) {
  set_time_limit(120s)
  _ = compare(steps)
}

test "warnings given together, to a dish that's now spelled another way, match the model" {
  steps: List<Step> = [
    :act(:a, Act { food: :curry, case: :upper, action: :add([:peanut, :egg, :peanut]) }),
    :act(:a, Act { food: :curry, case: :lower, action: :warn(:egg, [:nut]) }),
    :promote(:b, none),
    :act(:b, Act { food: :curry, case: :lower, action: :add([:egg]) }),
    :ship(:b, :a),
    :act(:b, Act { food: :curry, case: :upper, action: :warn(:nut, [:peanut]) }),
    :ship(:b, :a),
    :act(:b, Act { food: :curry, case: :upper, action: :remove }),
    :ship(:b, :a),
  ]
  expect compare(steps).set_aside == 2
}

fn random_allergen(edit rng: random.Rng) -> Allergen { Allergen.all[rng.below(3)] }

fn random_act(edit rng: random.Rng) -> Act {
  allergen = random_allergen(edit rng)
  others = List.filled_by(rng.below(3), _ => random_allergen(edit rng))
  action: Action = match rng.below(7) {
    0 | 1 => :add(others)
    2 => :price
    3 | 4 => :warn(allergen, others)
    5 => :unwarn(allergen)
    else => :remove
  }

  Act { food: Food.all[rng.below(2)], case: Case.all[rng.below(2)], action }
}

fn random_step(edit rng: random.Rng) -> Step {
  (folder, other) = (Folder.all[rng.below(3)], Folder.all[rng.below(3)])
  match rng.below(20) {
    0 => :promote(folder, other)
    1 | 2 => :promote(folder, none)
    3 => {
      anyway = rng.below(2) == 0
      if rng.below(2) == 0 {
        :dismiss_oldest(folder, anyway)
      } else {
        :dismiss_newest(folder, anyway)
      }
    }
    4..=7 => :ship(other, folder)
    else => :act(folder, random_act(edit rng))
  }
}

// Short generated runs seldom fail over twice, so these are long, and have to strand something.
test "long runs with many failovers match the model" {
  set_time_limit(120s)
  var rng = random.new(u64(each(0..8)))
  steps = List.filled_by(300, _ => random_step(edit rng))
  expect compare(steps).set_aside >= 10
}

// Mostly a failover after which the new primary recovers, or else a few steps of any other kind.
fn random_episode(edit rng: random.Rng) -> List<Step> {
  (winner, loser) = (Folder.all[rng.below(3)], Folder.all[rng.below(3)])
  var steps = List.filled_by(4, _ => random_step(edit rng))
  if rng.below(3) > 0 {
    steps.extend([:promote(winner, loser), :ship(winner, loser)])
  }

  for _ in 0..rng.below(3) {
    steps.push(:recover(Folder.all[rng.below(3)], winner, Approval.all[rng.below(4)]))
  }

  steps
}

test "long runs in which recoveries are made and undone match the model" {
  set_time_limit(120s)
  var rng = random.new(u64(each(0..8)))
  steps = List.filled_by(50, _ => random_episode(edit rng)).flat_map(episode => episode)
  expect compare(steps).recoveries_undone >= 5
}

fn random_acts(folder: Folder, count: Int, edit rng: random.Rng) -> List<Step> {
  List.filled_by(count, _ => :act(folder, random_act(edit rng)))
}

// a sets its later edits aside first, and c has meanwhile made edits of its own.
test "edits that two failovers strand out of order are recovered as the model says" {
  set_time_limit(120s)
  var rng = random.new(u64(each(0..40)))
  var steps = random_acts(:a, 3, edit rng) + [:ship(:a, :c)]
  steps += random_acts(:a, 8, edit rng) + [:ship(:a, :b)]
  steps += random_acts(:a, 8, edit rng) + [:promote(:b, none), :ship(:b, :a), :promote(:c, :b)]
  steps += random_acts(:c, 4, edit rng) + [:ship(:c, :a)]
  _ = compare(steps + [:recover(:a, :c, Approval.all[rng.below(3)]), :recover(:a, :c, :everything)])
}
