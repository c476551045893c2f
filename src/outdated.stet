// A stranded change is outdated if a later one on its list has reversed or replaced it, and it
// would be held without approval. It's then recovered with no change, even if it's approved.
import ./history { Position }
import ./menu { Change, Dish }
import ./names
import ./redo { Hold, dish_after_recovery }
import ./state { Stranded }

// Something that a change does to its dish. A warning is named by its key.
type Effect = adds_dish | sets_price | adds_warning(Text)

// When a stranded change was made, and which change it is.
data Latest { order: (Size, Size, Size), origin: Position }

// The latest change on a list that had each effect on each dish. A dish is named by its key.
pub type LatestChanges { by_effect: Map<(Text, Effect), Latest> }

// The changes are in the order that they were made.
pub fn LatestChanges.of(in_order: [Stranded]) -> LatestChanges {
  var by_effect = Map<(Text, Effect), Latest>()
  for stranded in in_order {
    :changed(change) = stranded.entry.event else continue
    dish = names.key(change.name)
    latest = Latest { order: stranded.order(), origin: stranded.entry.origin() }
    for effect in effects_of(change) { by_effect[(dish, effect)] = latest }
  }

  LatestChanges { by_effect }
}

// Like `dish_after_recovery`, but an outdated change leaves the dish as it was. `change` is what
// the stranded change did.
pub fn LatestChanges.redo_unless_outdated(
  self,
  dish: Dish?,
  stranded: Stranded,
  change: Change,
  is_approved: Bool,
) -> Dish? {
  if not @is_replaced_later(stranded, change) {
    return dish_after_recovery(dish, change, is_approved)
  }

  dish_after_recovery(dish, change, is_approved: false) catch Hold(_) { dish }
}

// Whether later changes on the list have left nothing of this one.
fn LatestChanges.is_replaced_later(self, stranded: Stranded, change: Change) -> Bool {
  claim if result { change.added_warnings().is_empty() }

  effects = effects_that_replace(change) else return false
  dish = names.key(change.name)

  // An older copy may list one change twice, and it mustn't make itself outdated.
  effects.all(effect => {
    @by_effect.get((dish, effect)) is some(latest)
      and latest.order > stranded.order()
      and latest.origin != stranded.entry.origin()
  })
}

fn effects_of(change: Change) -> List<Effect> {
  var effects = change.added_warnings().map(allergen => Effect.adds_warning(names.key(allergen)))
  after = change.after else return effects
  if change.before is none { effects.push(:adds_dish) }
  if change.before?.price != after.price { effects.push(:sets_price) }
  effects
}

// What later changes have to do to leave nothing of this one. Returns none if it adds a dish or a
// warning, since those always count.
fn effects_that_replace(change: Change) -> List<Effect>? {
  before = try change.before
  after = change.after else return [:adds_dish]
  if not change.added_warnings().is_empty() { return none }

  var effects = change.dropped_warnings().map(allergen => Effect.adds_warning(names.key(allergen)))
  if before.price != after.price { effects.push(:sets_price) }
  effects
}
