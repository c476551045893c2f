// Which dishes a guest can have, given the allergens that they have to avoid.
import ./menu { Dish }
import ./names
import ./state { State }

pub data Answer {
  allergens: List<Text>,  // These are the named ones, each once.
  dishes: Map<Text, Dish>,
  unknown: List<Text>,  // No dish has a warning for these, so they may be typing slips.
}

fn distinct(allergens: [Text]) -> List<Text> {
  var seen = Set<Text>(), kept = List<Text>()
  for allergen in allergens {
    if seen.add(names.key(allergen)) { kept.push(allergen) }
  }

  kept
}

pub fn answer(state: State, named: [Text]) -> Answer {
  avoided = Set.of(named.map(allergen => names.key(allergen)))
  var found = Set<Text>(), dishes = Map<Text, Dish>()
  for name, dish in state.menu.dishes {
    keys = dish.allergens.map(warning => names.key(warning))
    found.extend(keys)
    if not keys.any(key => avoided.has(key)) { dishes[name] = dish }
  }

  allergens = distinct(named)
  unknown = allergens.filter(allergen => not found.has(names.key(allergen)))
  Answer { allergens, dishes, unknown }
}
