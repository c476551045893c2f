// Recovers stranded changes onto a primary. Nothing here uses a file.
import ./history { Entry, Original, Position, Stamp, gives_menu, has_change, lead }
import ./menu { Change, Dish, Price, mentions, warns_of, with_warnings }
import ./state { Misfit, State, Stranded }

// Why a change stays stranded.
pub type Hold = not_listed | repriced(Price) | needs_approval

pub type Outcome = skipped | held(Change, Hold) | recovered(Entry)

// There's an outcome for each stranded change, and an entry for each one that was recovered.
pub data Recovery { outcomes: List<Outcome>, entries: List<Entry> }

// Goes through the changes in order, with a stamp for each. `history` has to have every entry of
// the primary's history that may be one of them or its recovery.
pub fn recover_all(
  edit state: State,
  history: [Entry],
  changes: [Stranded],
  approved: [Size],
  stamps: [Stamp],
) -> Recovery {
  require stamps.size == changes.size

  var known = Set.of(history.map(entry => entry.origin()))
  var outcomes = List<Outcome>(), entries = List<Entry>()
  for at, stranded in changes {
    if known.has(stranded.entry.origin()) {
      outcomes.push(:skipped)
      continue
    }

    original = original_of(stranded.entry)
    entry = recovery_of(
      state,
      original,
      approved.has(stranded.number),
      stamps[at],
    ) catch Hold(hold) {
      outcomes.push(:held(original.change, hold))
      continue
    }

    state.apply(entry)
    known.add(entry.origin())
    outcomes.push(:recovered(entry))
    entries.push(entry)
  }

  _ = state.close(entries)
  Recovery { outcomes, entries }
}

fn original_of(stranded: Entry) -> Original {
  Entry { position, follows, time, event, .. } = stranded.original()
  :changed(change) = event else fail Misfit { number: position.number }
  Original { position, follows, time, change }
}

// Makes the entry that would come next, if the change isn't held.
fn recovery_of(state: State, original: Original, is_approved: Bool, stamp: Stamp) -> Entry {
  name = state.menu.spelling_of(original.change.name)
  before = state.menu.dish(name)
  change = Change { name, before, after: recovered(before, original.change, is_approved) }
  entry = state.position.next_entry(state.position.term, stamp, :changed(change))
  Entry { ..entry, recovers: Frozen.of(original) }
}

// Returns the primary's dish as recovering the change leaves it, which may be just as it was.
pub fn recovered(dish: Dish?, change: Change, is_approved: Bool) -> Dish? {
  // Without approval, no dish and no warning comes off the menu.
  claim if succeeds and not is_approved and dish is not none { result is not none }
  claim every allergen: Text {
    if succeeds and not is_approved and warns_of(dish, allergen) { warns_of(result, allergen) }
  }

  // The dish has every warning that the change added, and gains no other.
  claim every allergen: Text {
    if succeeds and change.adds_warning(allergen) { mentions(result, allergen) }
  }

  claim every allergen: Text {
    if succeeds and warns_of(result, allergen) and not warns_of(dish, allergen) {
      change.adds_warning(allergen)
    }
  }

  // Without approval, no price is replaced but the one that the change itself replaced.
  claim if succeeds and not is_approved and dish is some(listed) and result is some(made) {
    made.price == listed.price or change.before?.price == listed.price
  }

  // A change isn't held if it adds a dish, or only adds warnings to a listed one, or is approved.
  claim if change.before is none { succeeds }
  claim if dish is not none and (is_approved or change.only_adds_warnings()) { succeeds }

  match (change.before, change.after, dish) {
    (none, some(added), none) => added
    (none, some(added), some(listed)) => with_warnings(listed, added.allergens)
    (_, none, none) => none
    (some(_), some(_), none) => fail Hold.not_listed
    (_, none, some(_)) => if is_approved { none } else { fail Hold.needs_approval }
    (some(before), some(after), some(listed)) => {
      price = recovered_price(listed.price, before.price, after.price, is_approved)
      dropped = before.allergens.filter(name => not after.allergens.has(name))
      kept = listed.allergens.filter(name => not menu.has_name(dropped, name))
      if kept != listed.allergens and not is_approved { fail Hold.needs_approval }
      with_warnings(Dish { price, allergens: kept }, change.added_warnings())
    }
  }
}

fn recovered_price(listed: Price, before: Price, after: Price, is_approved: Bool) -> Price {
  if after == before or after == listed { return listed }
  if listed != before and not is_approved { fail Hold.repriced(listed) }
  after
}
