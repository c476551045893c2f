// Recovers stranded changes onto a primary. Nothing here uses a file.
import ./history { Entry, Original, Position, Stamp, gives_menu, has_change, lead }
import ./menu { Change, Menu, has_exact_warning, has_warning_with_key_of }
import ./names
import ./outdated { LatestChanges }
import ./redo { Hold }
import ./state { Misfit, State, Stranded }

pub type Outcome = skipped | held(Change, Hold) | recovered(Entry)

// Each stranded change has its number and outcome here, and an entry if it was recovered.
pub data Recovery { outcomes: List<(Size, Outcome)>, entries: List<Entry> }

// Goes through the changes in the order that they were made, with a stamp for each. `history` has
// to have every entry of the primary's history that may be one of them or its recovery.
pub fn recover_all(
  edit state: State,
  history: [Entry],
  changes: [Stranded],
  approved: [Size],
  stamps: [Stamp],
) -> Recovery {
  require stamps.size == changes.size

  // The entries come next, and say all that happened to the menu.
  claim if succeeds {
    lead(old state.position, result.entries, state.position)
      and gives_menu(old state.menu, result.entries, state.menu)
  }

  claim if succeeds { are_safe(result.entries, changes, approved) }

  // No change is made twice.
  claim if succeeds { are_new(result.entries, history) }

  // No dish is left on the menu without a warning that was set aside for it.
  claim if succeeds {
    result.outcomes.size == changes.size
      and every (_, outcome) in result.outcomes { not withholds_warning(outcome, state.menu) }
  }

  // The primary closes those of its own stranded changes that were recovered, and no others.
  claim if succeeds { state.accounts_for(old state, [], result.entries) }
  claim if succeeds {
    every change in state.stranded { not has_change(result.entries, change.entry) }
  }

  in_order = changes.sorted_by(stranded => stranded.order())

  // The loops go through `in_order`, but `are_safe` speaks of `changes`.
  prove every stranded in in_order { changes.has(stranded) }

  known = Set.of(history.map(entry => entry.origin()))
  var run = Run { history, approved, stamps, latest: LatestChanges.of(in_order), known }
  var outcomes = List<(Size, Outcome)>()
  for at, stranded in in_order {
    invariant lead(old state.position, run.entries, state.position)
    invariant gives_menu(old state.menu, run.entries, state.menu)
    invariant are_safe(run.entries, changes, approved)
    invariant outcomes.size == at
    invariant every i in 0..at { holds_addition_only_if_unlisted(outcomes[i].1, in_order[i]) }

    outcomes.push((stranded.number, run.judge(edit state, stranded)))
  }

  // A later change may have taken away the reason for a hold, as by adding the dish that a warning
  // is for. So those changes get a second look. If that were left for the next run, a dish would be
  // listed without its warning, and repeating a `recover` would change the dishes.
  listed = Set.of(state.menu.dishes.keys().map(name => names.key(name)))
  for at, stranded in in_order {
    invariant lead(old state.position, run.entries, state.position)
    invariant gives_menu(old state.menu, run.entries, state.menu)
    invariant are_safe(run.entries, changes, approved)
    invariant outcomes.size == in_order.size
    invariant every name: Text {
      if lists(state.menu, name) { listed.has(names.key(name)) }
    }

    invariant every i in at..outcomes.size {
      holds_addition_only_if_unlisted(outcomes[i].1, in_order[i])
    }

    invariant every i in 0..at { not withholds_warning(outcomes[i].1, state.menu) }

    if needs_second_look(outcomes[at].1, state.menu, listed) {
      outcomes[at].1 = run.judge(edit state, stranded)
    }
  }

  _ = state.close(run.entries)
  Recovery { outcomes, entries: run.entries }
}

// Whether the reason for a hold may have gone. `listed` has the menu's keys, since searching the
// menu for a dish that it lacks is slow.
fn needs_second_look(outcome: Outcome, menu: Menu, listed: Set<Text>) -> Bool {
  :held(change, hold) = outcome else return false
  if not listed.has(names.key(change.name)) { return false }
  match hold {
    :not_listed => true
    :needs_approval => false

    // An older copy may list two matching dishes. Once one is removed, its name means the other.
    :repriced(price) =>
      menu.dish(menu.spelling_of(change.name)) is some(dish) and dish.price != price
  }
}

// One run of `recover`, as far as it has got.
type Run {
  history: [Entry],
  approved: [Size],
  stamps: [Stamp],
  latest: LatestChanges,
  known: Set<Position>,  // These are the origins of the changes that the primary has.
  entries: List<Entry> = [],
}
  // It knows of every change that the primary has, and so makes none twice.
  claim knows(@known, @history) and knows(@known, @entries)
  claim are_new(@entries, @history)

// Recovers the change, unless it's held or the primary has it already.
fn Run.judge(edit self, edit state: State, stranded: Stranded) -> Outcome {
  claim if succeeds {
    holds_addition_only_if_unlisted(result, stranded) and not withholds_warning(result, state.menu)
  }

  claim every name: Text {
    if succeeds and not adds_dish(stranded) and lists(state.menu, name) {
      lists(old state.menu, name)
    }
  }

  if @known.has(stranded.entry.origin()) { return :skipped }

  original = stranded.entry.original() else fail Misfit { number: stranded.entry.position.number }
  entry = @entry_unless_held(state, stranded, original) catch Hold(hold) {
    return :held(original.change, hold)
  }

  state.apply(entry)
  @known.add(entry.origin())
  @entries.push(entry)
  :recovered(entry)
}

// Makes the entry that would come next, if the change isn't held.
fn Run.entry_unless_held(self, state: State, stranded: Stranded, original: Original) -> Entry {
  claim if succeeds {
    is_safe(result, original.change, @approved.has(stranded.number))
  }

  claim if succeeds { result.origin() == original.position }

  // A change that adds a dish or warnings is held only if it needs a dish that isn't listed.
  claim if fails Hold(hold) and is_addition(original.change) {
    hold is :not_listed and not lists(state.menu, original.change.name)
  }

  name = state.menu.spelling_of(original.change.name)
  before = state.menu.dish(name)
  is_approved = @approved.has(stranded.number)
  after = @latest.redo_unless_outdated(before, stranded, original.change, is_approved)
  change = Change { name, before, after }
  entry = state.position.next_entry(state.position.term, @stamps[@entries.size], :changed(change))
  Entry { ..entry, recovers: Frozen.of(original) }
}

// The rest of this file defines the terms that claims use.

// Whether the entry leaves the change's dish with every warning that the change added, and takes
// neither the dish nor a warning off the menu unless that's approved.
spec fn is_safe(entry: Entry, original: Change, is_approved: Bool) -> Bool {
  entry.event is :changed(change)
    and names.key(change.name) == names.key(original.name)
    and (if original.after is some(after) {
      every allergen in after.allergens {
        has_exact_warning(original.before, allergen)
          or has_warning_with_key_of(change.after, allergen)
      }
    })
    and (is_approved or change.before is none or change.after is not none)
    and every allergen: Text {
      if has_exact_warning(change.before, allergen) and not is_approved {
        has_exact_warning(change.after, allergen)
      }
    }
}

// Whether each entry is a safe recovery of one of the stranded changes.
pub spec fn are_safe(entries: [Entry], changes: [Stranded], approved: [Size]) -> Bool {
  every entry in entries {
    any stranded in changes {
      entry.origin() == stranded.entry.origin()
        and stranded.entry.original_entry().event is :changed(original)
        and is_safe(entry, original, approved.has(stranded.number))
    }
  }
}

// Whether the menu has a dish of this name, however it's spelled.
spec fn lists(menu: Menu, name: Str) -> Bool {
  any listed, _ in menu.dishes { names.key(listed) == names.key(name) }
}

// Whether the change is an `add` or a `warn`.
spec fn is_addition(change: Change) -> Bool {
  change.before is none and change.after is not none or change.only_adds_warnings()
}

spec fn withholds_warning(outcome: Outcome, menu: Menu) -> Bool {
  outcome is :held(change, _) and is_addition(change) and lists(menu, change.name)
}

spec fn adds_dish(stranded: Stranded) -> Bool {
  stranded.entry.original_entry().event is :changed(change)
    and change.before is none
    and change.after is not none
}

// An `add` is never held, so the second look lists no new dish. A `warn` is held only if its dish
// isn't listed, so it gets that look.
spec fn holds_addition_only_if_unlisted(outcome: Outcome, stranded: Stranded) -> Bool {
  if outcome is :held(change, hold) {
    not adds_dish(stranded) and (hold is :not_listed or not is_addition(change))
  }
}

spec fn knows(known: Set<Position>, entries: [Entry]) -> Bool {
  every entry in entries { known.has(entry.origin()) }
}

// Whether none of the entries is the same change as another, or as one in the history.
spec fn are_new(entries: [Entry], history: [Entry]) -> Bool {
  (every entry in entries { not has_change(history, entry) })
    and every i in 0..entries.size, j in 0..i { entries[i].origin() != entries[j].origin() }
}
