// Which dishes a guest can have, given the allergens that they have to avoid.
import ./menu { Dish }
import ./names
import ./state { MissingWarning, State }

pub data Answer {
  allergens: List<Text>,  // These are the named ones, each once.
  dishes: Map<Text, Dish>,
  unknown: List<Text>,            // No dish has a warning for these, so they may be typing slips.
  missing: List<MissingWarning>,  // Each is for a named allergen or a listed dish.
}

fn distinct(allergens: [Text]) -> List<Text> {
  var seen = Set<Text>(), kept = List<Text>()
  for allergen in allergens {
    if seen.add(names.key(allergen)) { kept.push(allergen) }
  }

  kept
}

// An older build may have saved "egg, milk" as one warning, which a menu shows just like two.
fn keys_in(warning: Str) -> List<Text> { warning.split(',').map(part => names.key(part)) }

fn is_avoided(warning: Str, avoided: Set<Text>) -> Bool {
  keys_in(warning).any(key => avoided.has(key))
}

// The menu says that the dish contains this, or that it may.
data Warning { dish: Text, allergen: Text }

fn shown_warnings(dishes: Map<Text, Dish>, missing: [MissingWarning]) -> List<Warning> {
  var shown = missing.map(warning => Warning { dish: warning.dish, allergen: warning.allergen })
  for name, dish in dishes {
    for allergen in dish.allergens { shown.push(Warning { dish: name, allergen }) }
  }

  shown
}

pub fn answer(state: State, named: [Text]) -> Answer {
  avoided = Set.of(named.map(allergen => names.key(allergen)))
  all_missing = state.missing_warnings()
  shown = shown_warnings(state.menu.dishes, all_missing)
  matching = shown.filter(warning => is_avoided(warning.allergen, avoided))

  // Dishes are ruled out by key. A stranded change may spell one another way, and an older copy may
  // list two that a waiter can't tell apart.
  ruled_out = Set.of(matching.map(warning => names.key(warning.dish)))
  dishes = state.menu.dishes.filter((name, _) => not ruled_out.has(names.key(name)))

  listed = Set.of(dishes.map((name, _) => names.key(name)))
  missing = all_missing.filter(warning => {
    is_avoided(warning.allergen, avoided) or listed.has(names.key(warning.dish))
  })

  allergens = distinct(named)
  found = Set.of(matching.flat_map(warning => keys_in(warning.allergen)))
  unknown = allergens.filter(allergen => not found.has(names.key(allergen)))
  Answer { allergens, dishes, unknown, missing }
}
