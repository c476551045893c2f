// Which dishes a guest can have, given the allergens that they have to avoid.
import ./menu { Dish }
import ./names
import ./state { State }

pub data Answer {
  allergens: List<Text>,  // These are the named ones, each once.
  dishes: Map<Text, Dish>,
  unknown: List<Text>,  // No dish has a warning for these, so they may be typing slips.
}

fn distinct(allergens: [Text]) -> List<Text> {
  var seen = Set<Text>(), kept = List<Text>()
  for allergen in allergens {
    if seen.add(names.key(allergen)) { kept.push(allergen) }
  }

  kept
}

// An older build may have saved "egg, milk" as one warning, which a menu shows just like two.
fn keys_in(warning: Str) -> List<Text> { warning.split(',').map(part => names.key(part)) }

pub fn answer(state: State, named: [Text]) -> Answer {
  avoided = Set.of(named.map(allergen => names.key(allergen)))

  // Dishes are ruled out by key, since an older copy may list two that a waiter can't tell apart.
  var found = Set<Text>(), ruled_out = Set<Text>()
  for name, dish in state.menu.dishes {
    keys = dish.allergens.flat_map(warning => keys_in(warning))
    found.extend(keys)
    if keys.any(key => avoided.has(key)) { ruled_out.add(names.key(name)) }
  }

  dishes = state.menu.dishes.filter((name, _) => not ruled_out.has(names.key(name)))
  allergens = distinct(named)
  unknown = allergens.filter(allergen => not found.has(names.key(allergen)))
  Answer { allergens, dishes, unknown }
}
