// The text that the manager reads.
import time
import unicode
import ./free { Answer, Likeness }
import ./history { Entry, Fork, Position }
import ./menu { Change, Dish, Price }
import ./names
import ./recovery { Outcome, Recovery }
import ./redo { Hold }
import ./state { MissingWarning, Reconciled, State, Stranded }

fn listed(allergens: [Text]) -> Text { allergens.join(", ") }

fn warnings(dish: Dish) -> Text {
  if dish.allergens.is_empty() { "no warnings" } else { "contains {listed(dish.allergens)}" }
}

fn differences(change: Change, old_price: Price, new_price: Price) -> Text {
  added = change.added_warnings()

  // A line says all that its entry did. `dropped_warnings` would leave it blank for a change that
  // took off just one of two matching spellings.
  dropped = change.dropped_spellings()

  var parts = List<Text>()
  if old_price != new_price { parts.push("price {old_price} -> {new_price}") }
  if not added.is_empty() { parts.push("warning added: {listed(added)}") }
  if not dropped.is_empty() { parts.push("warning taken off: {listed(dropped)}") }
  parts.join("; ")
}

fn change_text(change: Change) -> Text {
  what = match (change.before, change.after) {
    (none, some(dish)) => "added at {dish.price} ({warnings(dish)})"
    (some(dish), none) => "removed (was {dish.price}, {warnings(dish)})"
    (some(before), some(after)) if before != after => differences(change, before.price, after.price)
    else => "no change"
  }

  "{change.name}: {what}"
}

fn event_text(entry: Entry) -> Text {
  match entry.event {
    :promoted => "became the primary"
    :changed(change) if entry.recovers is not none => "{change_text(change)} (recovered)"
    :changed(change) => change_text(change)
  }
}

pub fn position_text(position: Position) -> Text {
  "position {position.number}, term {position.term}"
}

pub fn committed(entry: Entry) -> Text { "{position_text(entry.position)}: {event_text(entry)}\n" }

pub fn log_line(entry: Entry) -> Text { "{time.format_ms(entry.time)} {committed(entry)}" }

fn stranded_lines(changes: [Stranded]) -> Text {
  changes.map(change => "#{change.number} {log_line(change.entry)}").join("")
}

pub fn stranded_text(state: State) -> Text {
  if state.stranded.is_empty() { "no stranded changes\n" } else { stranded_lines(state.stranded) }
}

pub fn shipped(target: Str, fork: Fork, reconciled: Reconciled, position: Position) -> Text {
  var text = ""
  if not fork.ours.is_empty() {
    text.add("the histories parted after {position_text(fork.shared)}\n")
  }

  Reconciled { set_aside, closed } = reconciled
  if not set_aside.is_empty() {
    text.add("undid and set aside {stranded_count(set_aside.size)}:\n{stranded_lines(set_aside)}")
  }

  if not closed.is_empty() {
    numbers = closed.map(number => "#{number}").join(", ")
    text.add("closed {stranded_count(closed.size)}: {numbers}\n")
  }

  count = fork.theirs.size.with_noun("entry", "entries")
  text + "shipped {count}: {target} is a replica at {position_text(position)}\n"
}

fn hold_text(hold: Hold) -> Text {
  match hold {
    :not_listed => "not on the menu"
    :repriced(price) => "the price is now {price}"
    :needs_approval => "needs approval"
  }
}

fn outcome_line(outcome: Outcome) -> Text {
  match outcome {
    :skipped => "already recovered\n"
    :held(change, hold) => "held: {change_text(change)} ({hold_text(hold)})\n"
    :recovered(entry) => committed(entry)
  }
}

pub fn recovery_text(recovery: Recovery) -> Text {
  var text = ""
  for (number, outcome) in recovery.outcomes.sorted_by(((number, _)) => number) {
    text.add("#{number} {outcome_line(outcome)}")
  }

  held = recovery.outcomes.count(((_, outcome)) => outcome is :held(_, _))
  text + "{recovery.entries.size} recovered, {held} held\n"
}

pub fn stranded_count(count: Int) -> Text { count.with_noun("stranded change", "stranded changes") }

pub fn menu_text(state: State) -> Text {
  claim every warning in state.missing_warnings() { result.contains(warning_line(warning)) }

  heading(state) + dish_table(state.menu.dishes) + alerts(state)
}

pub fn free_text(state: State, answer: Answer) -> Text {
  claim every warning in answer.missing { result.contains(warning_line(warning)) }
  claim every likeness in answer.alike { result.contains(likeness_line(likeness)) }

  var text = heading(state) + dish_table(answer.dishes)
  text.add("{answer.dishes.size.with_noun("dish", "dishes")} free of {listed(answer.allergens)}\n")
  for allergen in answer.unknown { text.add(spelling_line(allergen)) }
  for likeness in answer.alike.sorted_by(likeness => names.key(likeness.dish)) {
    text.add(likeness_line(likeness))
  }

  for warning in answer.missing { text.add(warning_line(warning)) }
  text
}

fn heading(state: State) -> Text { "{state.role.name} at {position_text(state.position)}\n" }

fn dish_table(dishes: Map<Text, Dish>) -> Text {
  var rows = dishes.map((name, dish) => dish_row(name, dish))
  rows.sort_by(row => names.key(row[0]))
  unicode.format_table(rows, [:left, :right])
}

fn spelling_line(allergen: Str) -> Text {
  "! no dish has a warning for {allergen}: check the spelling\n"
}

fn likeness_line(likeness: Likeness) -> Text {
  "! {likeness.dish} contains {likeness.warning}, which may mean {likeness.allergen}\n"
}

// Whoever reads a menu has to learn that something was set aside, without having to ask.
fn alerts(state: State) -> Text {
  claim every warning in state.missing_warnings() { result.contains(warning_line(warning)) }

  if state.stranded.is_empty() { return "" }

  var text = "! {stranded_count(state.stranded.size)} for the manager to read\n"
  for warning in state.missing_warnings() { text.add(warning_line(warning)) }
  text
}

fn warning_line(warning: MissingWarning) -> Text {
  MissingWarning { number, dish, allergen } = warning
  "! {dish} may contain {allergen}: that warning was set aside (#{number})\n"
}

fn dish_row(name: Str, dish: Dish) -> List<Text> { [name, "{dish.price}", warnings(dish)] }
