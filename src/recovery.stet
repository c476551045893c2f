// Recovers stranded changes onto a primary. Nothing here uses a file.
import ./history { Entry, Original, Position, Stamp, gives_menu, has_change, lead }
import ./menu { Change, Dish, Menu, Price, warns_of, with_warnings }
import ./names
import ./overtaking { LastDeeds }
import ./state { Misfit, State, Stranded }

// Why a change stays stranded.
pub type Hold = not_listed | repriced(Price) | needs_approval

pub type Outcome = skipped | held(Change, Hold) | recovered(Entry)

// Each stranded change has its number and outcome here, and an entry if it was recovered.
pub data Recovery { outcomes: List<(Size, Outcome)>, entries: List<Entry> }

// Goes through the changes in the order that they were made, with a stamp for each. `history` has
// to have every entry of the primary's history that may be one of them or its recovery.
pub fn recover_all(
  edit state: State,
  history: [Entry],
  changes: [Stranded],
  approved: [Size],
  stamps: [Stamp],
) -> Recovery {
  require stamps.size == changes.size

  // The entries come next, and say all that happened to the menu.
  claim if succeeds {
    lead(old state.position, result.entries, state.position)
      and gives_menu(old state.menu, result.entries, state.menu)
  }

  claim if succeeds { are_safe(result.entries, changes, approved) }

  // No change is made twice.
  claim if succeeds { are_new(result.entries, history) }

  // No dish is left on the menu without a warning that was set aside for it.
  claim if succeeds {
    result.outcomes.size == changes.size
      and every (_, outcome) in result.outcomes { not withholds_warning(outcome, state.menu) }
  }

  // The primary closes those of its own stranded changes that were recovered, and no others.
  claim if succeeds { state.accounts_for(old state, [], result.entries) }
  claim if succeeds {
    every change in state.stranded { not has_change(result.entries, change.entry) }
  }

  in_order = changes.sorted_by(stranded => stranded.order())
  last_deeds = LastDeeds.of(in_order)
  var known = Set.of(history.map(entry => entry.origin()))
  var outcomes = List<(Size, Outcome)>(), entries = List<Entry>()
  for at, stranded in in_order {
    invariant lead(old state.position, entries, state.position)
    invariant gives_menu(old state.menu, entries, state.menu)
    invariant are_safe(entries, changes, approved) and are_new(entries, history)
    invariant knows(known, history) and knows(known, entries)
    invariant outcomes.size == at and every i in 0..at { fits(outcomes[i].1, in_order[i]) }

    outcome = judge(edit state, edit known, stranded, approved, last_deeds, stamps[entries.size])
    if outcome is :recovered(entry) { entries.push(entry) }
    outcomes.push((stranded.number, outcome))
  }

  listed = Set.of(state.menu.dishes.keys().map(name => names.key(name)))
  for at, stranded in in_order {
    invariant lead(old state.position, entries, state.position)
    invariant gives_menu(old state.menu, entries, state.menu)
    invariant are_safe(entries, changes, approved) and are_new(entries, history)
    invariant knows(known, history) and knows(known, entries)
    invariant outcomes.size == in_order.size
    invariant every name: Text {
      if lists(state.menu, name) { listed.has(names.key(name)) }
    }

    invariant every i in at..outcomes.size { fits(outcomes[i].1, in_order[i]) }
    invariant every i in 0..at { not withholds_warning(outcomes[i].1, state.menu) }

    if not needs_second_look(outcomes[at].1, state.menu, listed) { continue }
    outcome = judge(edit state, edit known, stranded, approved, last_deeds, stamps[entries.size])
    if outcome is :recovered(entry) { entries.push(entry) }
    outcomes[at].1 = outcome
  }

  _ = state.close(entries)
  Recovery { outcomes, entries }
}

// Whether a later change may have taken away the reason for a hold. If that were left for the next
// run to find, repeating a `recover` would change the dishes. `listed` has the menu's keys, since
// searching the menu for a dish that it lacks is slow.
fn needs_second_look(outcome: Outcome, menu: Menu, listed: Set<Text>) -> Bool {
  :held(change, hold) = outcome else return false
  if not listed.has(names.key(change.name)) { return false }
  match hold {
    :not_listed => true
    :needs_approval => false

    // An older copy may list two matching dishes. Once one is removed, its name means the other.
    :repriced(price) =>
      menu.dish(menu.spelling_of(change.name)) is some(dish) and dish.price != price
  }
}

// Recovers the change, unless it's held or is one of those that the primary is `known` to have.
fn judge(
  edit state: State,
  edit known: Set<Position>,
  stranded: Stranded,
  approved: [Size],
  last_deeds: LastDeeds,
  stamp: Stamp,
) -> Outcome {
  claim if succeeds {
    fits(result, stranded) and not withholds_warning(result, state.menu)
  }

  claim every name: Text {
    if succeeds and not adds_dish(stranded) and lists(state.menu, name) {
      lists(old state.menu, name)
    }
  }

  if known.has(stranded.entry.origin()) { return :skipped }

  original = original_of(stranded.entry)
  is_approved = approved.has(stranded.number)
  is_overtaken = last_deeds.overtake(stranded, original.change)
  entry = recovery_of(state, original, is_approved, is_overtaken, stamp) catch Hold(hold) {
    return :held(original.change, hold)
  }

  state.apply(entry)
  known.add(entry.origin())
  :recovered(entry)
}

fn original_of(stranded: Entry) -> Original {
  Entry { position, follows, time, event, .. } = stranded.original()
  :changed(change) = event else fail Misfit { number: position.number }
  Original { position, follows, time, change }
}

// Makes the entry that would come next, if the change isn't held.
fn recovery_of(
  state: State,
  original: Original,
  is_approved: Bool,
  is_overtaken: Bool,
  stamp: Stamp,
) -> Entry {
  proved require if is_overtaken { original.change.added_warnings().is_empty() }

  claim if succeeds { is_safe(result, original.change, is_approved) }
  claim if succeeds { result.origin() == original.position }

  // A change that adds a dish or warnings is held only if it needs a dish that isn't listed.
  claim if fails Hold(hold) and is_addition(original.change) {
    hold is :not_listed and not lists(state.menu, original.change.name)
  }

  name = state.menu.spelling_of(original.change.name)
  before = state.menu.dish(name)
  after = if is_overtaken {
    // If it would be held without approval, it's outdated, and changes nothing even if approved.
    recovered(before, original.change, false) catch Hold(_) { before }
  } else {
    recovered(before, original.change, is_approved)
  }

  change = Change { name, before, after }
  entry = state.position.next_entry(state.position.term, stamp, :changed(change))
  Entry { ..entry, recovers: Frozen.of(original) }
}

// Returns the primary's dish as recovering the change leaves it, which may be just as it was.
pub fn recovered(dish: Dish?, change: Change, is_approved: Bool) -> Dish? {
  // Without approval, no dish and no warning comes off the menu.
  claim if succeeds and not is_approved and dish is not none { result is not none }
  claim every allergen: Text {
    if succeeds and not is_approved and warns_of(dish, allergen) { warns_of(result, allergen) }
  }

  // The dish has every warning that the change added, and gains no other.
  claim if succeeds and change.after is some(after) {
    every allergen in after.allergens {
      warns_of(change.before, allergen)
        or result is some(made)
          and any warning in made.allergens { names.key(warning) == names.key(allergen) }
    }
  }

  claim every allergen: Text {
    if succeeds and warns_of(result, allergen) and not warns_of(dish, allergen) {
      change.adds_warning(allergen)
    }
  }

  // Without approval, no price is replaced but the one that the change itself replaced.
  claim if succeeds and not is_approved and dish is some(listed) and result is some(made) {
    made.price == listed.price or change.before?.price == listed.price
  }

  // A change isn't held if it adds a dish, or only adds warnings to a listed one, or is approved.
  claim if change.before is none and change.after is not none { succeeds }
  claim if dish is not none and (is_approved or change.only_adds_warnings()) { succeeds }

  match (change.before, change.after, dish) {
    (none, some(added), none) => added
    (none, some(added), some(listed)) => with_warnings(listed, added.allergens)
    (_, none, none) => none
    (some(_), some(_), none) => fail Hold.not_listed
    (_, none, some(_)) => if is_approved { none } else { fail Hold.needs_approval }
    (some(before), some(after), some(listed)) => {
      price = recovered_price(listed.price, before.price, after.price, is_approved)
      dropped = change.dropped_warnings()
      kept = listed.allergens.filter(name => not menu.has_name(dropped, name))
      if kept != listed.allergens and not is_approved { fail Hold.needs_approval }
      with_warnings(Dish { price, allergens: kept }, change.added_warnings())
    }
  }
}

fn recovered_price(listed: Price, before: Price, after: Price, is_approved: Bool) -> Price {
  if after == before or after == listed { return listed }
  if listed != before and not is_approved { fail Hold.repriced(listed) }
  after
}

// Whether the entry leaves the change's dish with every warning that the change added, and takes
// neither the dish nor a warning off the menu unless that's approved.
spec fn is_safe(entry: Entry, original: Change, is_approved: Bool) -> Bool {
  entry.event is :changed(change)
    and names.key(change.name) == names.key(original.name)
    and (if original.after is some(after) {
      every allergen in after.allergens {
        warns_of(original.before, allergen)
          or change.after is some(made)
            and any warning in made.allergens { names.key(warning) == names.key(allergen) }
      }
    })
    and (is_approved or change.before is none or change.after is not none)
    and every allergen: Text {
      if warns_of(change.before, allergen) and not is_approved { warns_of(change.after, allergen) }
    }
}

// Whether each entry is a safe recovery of one of the stranded changes.
pub spec fn are_safe(entries: [Entry], changes: [Stranded], approved: [Size]) -> Bool {
  every entry in entries {
    any stranded in changes {
      entry.origin() == stranded.entry.origin()
        and stranded.entry.original().event is :changed(original)
        and is_safe(entry, original, approved.has(stranded.number))
    }
  }
}

// Whether the menu has a dish of this name, however it's spelled.
spec fn lists(menu: Menu, name: Str) -> Bool {
  any listed, _ in menu.dishes { names.key(listed) == names.key(name) }
}

// Whether the change is an `add` or a `warn`.
spec fn is_addition(change: Change) -> Bool {
  change.before is none and change.after is not none or change.only_adds_warnings()
}

spec fn withholds_warning(outcome: Outcome, menu: Menu) -> Bool {
  outcome is :held(change, _) and is_addition(change) and lists(menu, change.name)
}

spec fn adds_dish(stranded: Stranded) -> Bool {
  stranded.entry.original().event is :changed(change)
    and change.before is none
    and change.after is not none
}

// Whether a first look could give this outcome. An `add` is never held, so the second look lists no
// new dish, and a `warn` is held only in a way that gets one.
spec fn fits(outcome: Outcome, stranded: Stranded) -> Bool {
  if outcome is :held(change, hold) {
    not adds_dish(stranded) and (hold is :not_listed or not is_addition(change))
  }
}

spec fn knows(known: Set<Position>, entries: [Entry]) -> Bool {
  every entry in entries { known.has(entry.origin()) }
}

// Whether none of the entries is the same change as another, or as one in the history.
spec fn are_new(entries: [Entry], history: [Entry]) -> Bool {
  (every entry in entries { not has_change(history, entry) })
    and every i in 0..entries.size, j in 0..i { entries[i].origin() != entries[j].origin() }
}
