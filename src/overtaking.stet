// Finds the stranded changes that a later one has reversed or replaced.
import ./history { Position }
import ./menu { Change }
import ./names
import ./state { Stranded }

// Something that a change does to its dish. A warning is named by its key.
type Deed = adds_dish | sets_price | adds_warning(Text)

fn deeds_of(change: Change) -> List<Deed> {
  var deeds = change.added_warnings().map(allergen => Deed.adds_warning(names.key(allergen)))
  after = change.after else return deeds
  if change.before is none { deeds.push(:adds_dish) }
  if change.before?.price != after.price { deeds.push(:sets_price) }
  deeds
}

// What later changes have to do to leave nothing of this one. Returns none if it adds a dish or a
// warning, since those always count.
fn deeds_that_overtake(change: Change) -> List<Deed>? {
  before = try change.before
  after = change.after else return [:adds_dish]
  if not change.added_warnings().is_empty() { return none }

  var deeds = change.dropped_warnings().map(allergen => Deed.adds_warning(names.key(allergen)))
  if before.price != after.price { deeds.push(:sets_price) }
  deeds
}

// The last change on a list that did each deed to each dish. A dish is named by its key.
pub type LastDeeds { by_deed: Map<(Text, Deed), Doer> }
data Doer { order: (Size, Size, Size), origin: Position }

// The changes are in the order that they were made.
pub fn LastDeeds.of(in_order: [Stranded]) -> LastDeeds {
  var by_deed = Map<(Text, Deed), Doer>()
  for stranded in in_order {
    :changed(change) = stranded.entry.event else continue
    dish = names.key(change.name)
    doer = Doer { order: stranded.order(), origin: stranded.entry.origin() }
    for deed in deeds_of(change) { by_deed[(dish, deed)] = doer }
  }

  LastDeeds { by_deed }
}

// `change` is what the stranded change did.
pub fn LastDeeds.overtake(self, stranded: Stranded, change: Change) -> Bool {
  claim if result { change.added_warnings().is_empty() }

  deeds = deeds_that_overtake(change) else return false
  dish = names.key(change.name)

  // An older copy may list one change twice, and it mustn't overtake itself.
  deeds.all(deed => {
    @by_deed.get((dish, deed)) is some(last)
      and last.order > stranded.order()
      and last.origin != stranded.entry.origin()
  })
}
