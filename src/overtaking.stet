// Finds the stranded changes that a later one has reversed or replaced.
import ./history { Position }
import ./menu { Change }
import ./names
import ./state { Stranded }

// Something that a change does to its dish. A warning is named by its key.
type Deed = adds_dish | sets_price | adds_warning(Text)

fn deeds_of(change: Change) -> List<Deed> {
  var deeds = change.added_warnings().map(allergen => Deed.adds_warning(names.key(allergen)))
  after = change.after else return deeds
  if change.before is none { deeds.push(:adds_dish) }
  if change.before?.price != after.price { deeds.push(:sets_price) }
  deeds
}

// What later changes have to do to leave nothing of this one. Returns none if it adds a dish or a
// warning, since those always count.
fn deeds_that_overtake(change: Change) -> List<Deed>? {
  before = try change.before
  after = change.after else return [:adds_dish]
  if not change.added_warnings().is_empty() { return none }

  var deeds = change.dropped_warnings().map(allergen => Deed.adds_warning(names.key(allergen)))
  if before.price != after.price { deeds.push(:sets_price) }
  deeds
}

// Returns their numbers, given the changes in the order that they were made.
pub fn overtaken(in_order: [Stranded]) -> Set<Size> {
  // This has the last change that did each deed to each dish. An older copy may list one change
  // twice, and it mustn't overtake itself.
  var last_done = Map<(Text, Deed), Position>(), numbers = Set<Size>()
  for stranded in reverse in_order {
    :changed(change) = stranded.entry.event else continue
    (dish, origin) = (names.key(change.name), stranded.entry.origin())
    if deeds_that_overtake(change) is some(deeds)
        and deeds.all(deed => last_done.get((dish, deed)) is some(later) and later != origin) {
      numbers.add(stranded.number)
    }

    for deed in deeds_of(change) { _ = last_done.get_or_insert((dish, deed), origin) }
  }

  numbers
}
