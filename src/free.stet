// Which dishes a guest can have, given the allergens that they have to avoid.
import ./menu { Dish, has_name, has_matching_warning }
import ./names
import ./state { MissingWarning, State }

// A listed dish's warning, and the first of the named allergens that it's like.
pub data Likeness { dish: Text, warning: Text, allergen: Text }

pub data Answer {
  allergens: List<Text>,  // These are the named ones, each once.
  dishes: Map<Text, Dish>,
  unknown: List<Text>,  // No dish has a warning for these, so they may be typing slips.
  alike: List<Likeness>,
  missing: List<MissingWarning>,  // Each is for a named allergen or a listed dish.
}

fn distinct(allergens: [Text]) -> List<Text> {
  var seen = Set<Text>(), kept = List<Text>()
  for allergen in allergens {
    if seen.add(names.key(allergen)) { kept.push(allergen) }
  }

  kept
}

// The keys of the allergens that a warning stands for. An older build may have saved "egg, milk" as
// one warning, which a menu shows just like two.
fn keys_in(warning: Str) -> List<Text> {
  claim every key: Text { result.has(key) == stands_for(warning, key) }

  [names.key(warning)] + warning.split(',').list().map(part => names.key(part))
}

fn is_avoided(warning: Str, avoided: Set<Text>) -> Bool {
  claim result == is_about(warning, avoided)

  keys_in(warning).any(key => avoided.has(key))
}

// Dishes are ruled out by key. A stranded change may spell one another way, and an older copy may
// list two that a waiter can't tell apart.
fn ruled_out(dishes: Map<Text, Dish>, missing: [MissingWarning], avoided: Set<Text>) -> Set<Text> {
  claim every key: Text { result.has(key) == is_risky(key, avoided, dishes, missing) }

  var keys = Set<Text>()
  for name, dish in dishes {
    if dish.allergens.any(warning => is_avoided(warning, avoided)) { keys.add(names.key(name)) }
  }

  for warning in missing {
    if is_avoided(warning.allergen, avoided) { keys.add(names.key(warning.dish)) }
  }

  keys
}

// A listed dish keeps its lines for other allergens too, or its row would seem to be the whole
// truth.
fn worth_showing(
  missing: [MissingWarning],
  listed: Map<Text, Dish>,
  avoided: Set<Text>,
) -> List<MissingWarning> {
  claim every warning in missing {
    result.has(warning)
      == (is_about(warning.allergen, avoided)
        or any name, _ in listed { names.key(name) == names.key(warning.dish) })
  }

  keys = keys_of(listed.keys())
  missing.filter(
    warning => is_avoided(warning.allergen, avoided) or keys.has(names.key(warning.dish))
  )
}

// Returns the allergens that no dish contains, or may contain.
fn unknown_among(
  allergens: [Text],
  dishes: Map<Text, Dish>,
  missing: [MissingWarning],
) -> List<Text> {
  var known = Set<Text>()
  for _, dish in dishes {
    for warning in dish.allergens { known.extend(keys_in(warning)) }
  }

  for warning in missing { known.extend(keys_in(warning.allergen)) }
  allergens.filter(allergen => not known.has(names.key(allergen)))
}

// Whether either text contains the other. One with nothing to read is like no other.
fn overlap(first: Str, second: Str) -> Bool {
  claim result
    == (first != "" and second != "" and (first.contains(second) or second.contains(first)))

  (shorter, longer) = if first.size < second.size { (first, second) } else { (second, first) }
  not shorter.is_empty() and longer.contains(shorter)
}

fn likenesses(dishes: Map<Text, Dish>, named: [Text]) -> List<Likeness> {
  claim every name, dish in dishes, warning in dish.allergens, allergen in named {
    if is_like(warning, allergen) { points_out(result, name, warning) }
  }

  claim every found in result {
    named.has(found.allergen) and is_like(found.warning, found.allergen)
  }

  loose_named = named.map(allergen => names.loosened(names.key(allergen)))
  var found = List<Likeness>()
  for name, dish in dishes {
    for warning in dish.allergens {
      loose = keys_in(warning).map(key => names.loosened(key))
      at = loose_named.find_where(allergen => loose.any(text => overlap(text, allergen)))
        else continue
      found.push(Likeness { dish: name, warning, allergen: named[at] })
    }
  }

  found
}

fn keys_of(typed: [Text]) -> Set<Text> {
  claim every key: Text {
    result.has(key) == any name in typed { names.key(name) == key }
  }

  Set.of(typed.map(name => names.key(name)))
}

pub fn answer(state: State, named: [Text]) -> Answer {
  // It lists the menu's own dishes, and just those that aren't risky.
  claim every name, dish in result.dishes { state.menu.dish(name) == dish }
  claim every name, _ in state.menu.dishes {
    result.dishes.has(name)
      == not is_risky(names.key(name), keys_of(named), state.menu.dishes, state.missing_warnings())
  }

  // No guest is offered a dish that contains their allergen, or that may.
  claim every _, dish in result.dishes, allergen in named {
    not has_matching_warning(dish, allergen)
  }

  claim every name, _ in result.dishes, warning in state.missing_warnings() {
    if names.key(warning.dish) == names.key(name) { not has_name(named, warning.allergen) }
  }

  // Nor is one offered without a word if it has a warning that's like their allergen.
  claim every name, dish in result.dishes, warning in dish.allergens, allergen in named {
    if is_like(warning, allergen) { points_out(result.alike, name, warning) }
  }

  // It keeps each "may contain" that's for a named allergen or a listed dish.
  claim every warning in state.missing_warnings() {
    result.missing.has(warning)
      == (is_about(warning.allergen, keys_of(named))
        or any name, _ in result.dishes { names.key(name) == names.key(warning.dish) })
  }

  avoided = keys_of(named)
  all_missing = state.missing_warnings()
  risky = ruled_out(state.menu.dishes, all_missing, avoided)
  dishes = state.menu.dishes.filter((name, _) => not risky.has(names.key(name)))
  missing = worth_showing(all_missing, dishes, avoided)
  allergens = distinct(named)
  unknown = unknown_among(allergens, state.menu.dishes, all_missing)
  Answer { allergens, dishes, unknown, alike: likenesses(dishes, named), missing }
}

// The rest of this file defines the terms that claims use.

// Whether the warning has this key, or a part of it between commas does.
spec fn stands_for(warning: Str, key: Str) -> Bool {
  names.key(warning) == key or any part in warning.split(',').list() { names.key(part) == key }
}

spec fn is_about(warning: Str, avoided: Set<Text>) -> Bool {
  any key in avoided { stands_for(warning, key) }
}

spec fn is_like(warning: Str, allergen: Str) -> Bool {
  any key in keys_in(warning) {
    overlap(names.loosened(key), names.loosened(names.key(allergen)))
  }
}

spec fn points_out(alike: [Likeness], dish: Str, warning: Str) -> Bool {
  any found in alike { found.dish == dish and found.warning == warning }
}

// Whether the menu says that a dish with this key contains one of the allergens, or may.
spec fn is_risky(
  key: Str,
  avoided: Set<Text>,
  dishes: Map<Text, Dish>,
  missing: [MissingWarning],
) -> Bool {
  (any name, dish in dishes {
    names.key(name) == key and any warning in dish.allergens { is_about(warning, avoided) }
  })
    or any warning in missing {
      names.key(warning.dish) == key and is_about(warning.allergen, avoided)
    }
}
