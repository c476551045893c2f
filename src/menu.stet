// Dishes, the edits that a manager makes to them, and the changes that those edits become.
import json { Json }
import ./names

pub type Amount = Decimal(2)
pub type Price = Amount where it >= 0, "can't be negative"

pub data Dish { price: Price, allergens: List<Text> }

// What a manager asks to have done to one dish.
pub type Edit =
  | add(price: Price, allergens: List<Text>)
  | reprice(Price)
  | warn(List<Text>)
  | unwarn(Text)
  | remove

pub type Refusal = no_such_dish | dish_exists | no_such_warning

// What an edit did. It has the whole dish on both sides, so it can be undone with no other record.
// A side is none if the dish wasn't on the menu.
pub data Change { name: Text, before: Dish?, after: Dish? }

pub data Menu { dishes: Map<Text, Dish> = Map() }

pub Menu is Json
pub Change is Json

// Whether the dish has this warning, in just this spelling.
pub fn has_exact_warning(dish: Dish?, allergen: Str) -> Bool {
  // Most claims about warnings are worded with this function, so it has one of its own.
  claim result == (dish is some(listed) and any warning in listed.allergens { warning == allergen })

  dish is some(listed) and listed.allergens.has(allergen)
}

pub fn has_name(listed: [Text], name: Str) -> Bool {
  key = names.key(name)
  listed.any(other => names.key(other) == key)
}

// Whether the dish has this warning in any spelling. "Eiweiß" and "EIWEISS" are one warning.
pub fn has_matching_warning(dish: Dish?, allergen: Str) -> Bool {
  claim result == has_warning_with_key_of(dish, allergen)

  dish is some(listed) and has_name(listed.allergens, allergen)
}

// What `has_matching_warning` means. Claims use this, so they don't rest on the code's own search.
pub spec fn has_warning_with_key_of(dish: Dish?, allergen: Str) -> Bool {
  dish is some(listed)
    and any warning in listed.allergens { names.key(warning) == names.key(allergen) }
}

fn Dish.is_same_as(self, other: Dish) -> Bool {
  @price == other.price
    and @allergens.map(name => names.key(name)) == other.allergens.map(name => names.key(name))
}

pub fn with_warnings(take dish: Dish, allergens: [Text]) -> Dish {
  claim every allergen in (old dish).allergens { result.allergens.has(allergen) }
  claim every allergen in result.allergens {
    (old dish).allergens.has(allergen) or allergens.has(allergen)
  }

  claim every allergen in allergens { has_warning_with_key_of(result, allergen) }

  for allergen in allergens {
    if not has_name(dish.allergens, allergen) { dish.allergens.push(allergen) }
  }

  dish
}

// Returns the dish as the edit leaves it.
pub fn edited(dish: Dish?, request: Edit) -> Dish? {
  // A warning goes only if the manager names it, or removes the dish.
  claim every allergen: Text {
    if succeeds and has_exact_warning(dish, allergen) and not has_exact_warning(result, allergen) {
      request is :remove or request is :unwarn(named) and names.key(named) == names.key(allergen)
    }
  }

  // Every warning that the manager gives is on the dish, and a listed dish never refuses one.
  claim if succeeds and request is :add(_, allergens) | :warn(allergens) {
    result is not none and every allergen in allergens { has_warning_with_key_of(result, allergen) }
  }

  claim if dish is not none and request is :warn(_) { succeeds }

  match (request, dish) {
    (:add(price, allergens), _) => {
      added = with_warnings(Dish { price, allergens: [] }, allergens)
      listed = dish else return added

      // Adding the very same dish again is allowed, so that an interrupted command can be repeated.
      if not listed.is_same_as(added) { fail Refusal.dish_exists }
      listed
    }
    (_, none) => fail Refusal.no_such_dish
    (:reprice(price), some(listed)) => Dish { ..listed, price }
    (:warn(allergens), some(listed)) => with_warnings(listed, allergens)
    (:unwarn(allergen), some(listed)) => {
      if not has_name(listed.allergens, allergen) { fail Refusal.no_such_warning }
      key = names.key(allergen)
      Dish { ..listed, allergens: listed.allergens.filter(other => names.key(other) != key) }
    }
    (:remove, some(_)) => none
  }
}

pub spec fn Change.adds_warning(self, allergen: Str) -> Bool {
  has_exact_warning(@after, allergen) and not has_exact_warning(@before, allergen)
}

pub spec fn Change.only_adds_warnings(self) -> Bool {
  @before is some(before)
    and @after is some(after)
    and before.price == after.price
    and every allergen in before.allergens { after.allergens.has(allergen) }
}

pub fn Change.added_warnings(self) -> List<Text> {
  claim every allergen: Text {
    result.has(allergen)
      == (has_exact_warning(@after, allergen) and not has_exact_warning(@before, allergen))
  }

  dish = @after else return []
  dish.allergens.filter(allergen => not has_exact_warning(@before, allergen))
}

// The warnings that the change took off a dish that it left on the menu. An older build may have
// given the dish one warning in two spellings, and taking off just one of those doesn't count.
pub fn Change.dropped_warnings(self) -> List<Text> {
  (some(before), some(after)) = (@before, @after) else return []
  before.allergens.filter(allergen => not has_name(after.allergens, allergen))
}

// Like `dropped_warnings`, but it has each spelling that went, even if a matching one stayed.
pub fn Change.dropped_spellings(self) -> List<Text> {
  (some(before), some(after)) = (@before, @after) else return []
  before.allergens.filter(allergen => not after.allergens.has(allergen))
}

pub fn Menu.dish(self, name: Str) -> Dish? { @dishes.get(name) }

// Returns the name as the menu spells it, so that "satay" can't become a second Satay that lacks
// the first one's warnings.
pub fn Menu.spelling_of(self, name: Str) -> Text {
  claim names.key(result) == names.key(name)
  claim if any listed, _ in @dishes { names.key(listed) == names.key(name) } {
    @dishes.has(result)
  } else {
    result == name
  }

  // An older copy may list two dishes with one key, and each has to stay within reach.
  claim if @dishes.has(name) { result == name }

  if @dishes.has(name) { return name }
  key = names.key(name)
  for listed, _ in @dishes {
    if names.key(listed) == key { return listed }
  }

  name
}

// Works out what the edit would change, and returns none if the dish is already that way.
pub fn Menu.change_for(self, typed_name: Str, request: Edit) -> Change? {
  name = @spelling_of(typed_name)
  before = @dish(name)
  after = edited(before, request)
  if after == before { none } else { Change { name, before, after } }
}

// Replaces a dish, if it's as expected. Otherwise it returns false and changes nothing.
fn Menu.exchange(edit self, name: Str, expected: Dish?, replacement: Dish?) -> Bool {
  claim result == ((old self).dish(name) == expected)
  claim every other: Text {
    @dish(other) == if result and other == name { replacement } else { (old self).dish(other) }
  }

  if @dish(name) != expected { return false }
  if replacement is some(dish) { @dishes[name] = dish } else { _ = @dishes.swap_remove(name) }
  true
}

// Returns false if the change wasn't made from the dish that this menu has.
pub fn Menu.apply(edit self, change: Change) -> Bool {
  @exchange(change.name, change.before, change.after)
}

// Returns false if the dish isn't as the change left it.
pub fn Menu.undo(edit self, change: Change) -> Bool {
  @exchange(change.name, change.after, change.before)
}
