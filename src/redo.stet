// What recovering one change does to the primary's dish, or why the change is held.
import ./menu { Change, Dish, Price, has_exact_warning, has_warning_with_key_of, with_warnings }

// Why a change stays stranded.
pub type Hold = not_listed | repriced(Price) | needs_approval

// Returns the primary's dish as recovering the change leaves it, which may be just as it was.
pub fn dish_after_recovery(dish: Dish?, change: Change, is_approved: Bool) -> Dish? {
  // Without approval, no dish and no warning comes off the menu.
  claim if succeeds and not is_approved and dish is not none { result is not none }
  claim every allergen: Text {
    if succeeds and not is_approved and has_exact_warning(dish, allergen) {
      has_exact_warning(result, allergen)
    }
  }

  // The dish has every warning that the change added, and gains no other.
  claim if succeeds and change.after is some(after) {
    every allergen in after.allergens {
      has_exact_warning(change.before, allergen) or has_warning_with_key_of(result, allergen)
    }
  }

  claim every allergen: Text {
    if succeeds and has_exact_warning(result, allergen) and not has_exact_warning(dish, allergen) {
      change.adds_warning(allergen)
    }
  }

  // Without approval, no price is replaced but the one that the change itself replaced.
  claim if succeeds and not is_approved and dish is some(listed) and result is some(made) {
    made.price == listed.price or change.before?.price == listed.price
  }

  // A change isn't held if it adds a dish, or only adds warnings to a listed one, or is approved.
  claim if change.before is none and change.after is not none { succeeds }
  claim if dish is not none and (is_approved or change.only_adds_warnings()) { succeeds }

  match (change.before, change.after, dish) {
    (none, some(added), none) => added
    (none, some(added), some(listed)) => with_warnings(listed, added.allergens)
    (_, none, none) => none
    (some(_), some(_), none) => fail Hold.not_listed
    (_, none, some(_)) => if is_approved { none } else { fail Hold.needs_approval }
    (some(before), some(after), some(listed)) => {
      price = price_after_recovery(listed.price, before.price, after.price, is_approved)
      dropped = change.dropped_warnings()
      kept = listed.allergens.filter(name => not menu.has_name(dropped, name))
      if kept != listed.allergens and not is_approved { fail Hold.needs_approval }
      with_warnings(Dish { price, allergens: kept }, change.added_warnings())
    }
  }
}

fn price_after_recovery(listed: Price, before: Price, after: Price, is_approved: Bool) -> Price {
  if after == before or after == listed { return listed }
  if listed != before and not is_approved { fail Hold.repriced(listed) }
  after
}
