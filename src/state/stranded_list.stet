// The list of stranded changes: setting them aside, closing them and dismissing them.
part of state

// A change that was undone, or whose recovery was. Its number is its own, since two stranded
// changes may have had the same number in the log.
pub data Stranded { number: Size, entry: Entry }

// The order in which changes were made. After two failovers, their numbers may be in another.
pub fn Stranded.order(self) -> (Size, Size, Size) {
  (@entry.origin().term, @entry.origin().number, @number)
}

pub data NoSuchStranded { number: Size }

// Whether a stranded change has ever had this number, even if it's no longer listed.
pub fn State.has_given(self, number: Size) -> Bool { 1 <= number <= @stranded_ever }

fn State.set_aside(edit self, entries: [Entry]) {
  spec changes = entries.filter(entry => entry.event is :changed(_))
  spec kept = old @stranded.size
  claim @stranded.size == kept + changes.size
    and @stranded_ever == old @stranded_ever + changes.size
  claim every i in 0..kept { @stranded[i] == (old @stranded)[i] }
  claim every i in 0..changes.size {
    @stranded[kept + i].entry == changes[i].original_entry()
      and @stranded[kept + i].number == old @stranded_ever + i + 1
  }

  claim every entry in entries {
    if entry.event is :changed(_) { @has_set_aside(entry) }
  }

  for entry in entries {
    if entry.event is not :changed(_) { continue }
    @stranded_ever += 1
    @stranded.push(Stranded { number: @stranded_ever, entry: entry.original_entry() })
  }
}

// Drops the stranded changes that these entries have brought into the copy's history, and returns
// their numbers.
pub fn State.close(edit self, entries: [Entry]) -> List<Size> {
  claim every change: Stranded {
    @stranded.has(change) == ((old @stranded).has(change) and not has_change(entries, change.entry))
  }

  if @stranded.is_empty() { return [] }
  arrived = Set.of(entries.map(entry => entry.origin()))
  closed = @stranded.filter(change => arrived.has(change.entry.origin()))
  proof order_is_kept(@stranded, arrived)
  @stranded.retain(change => not arrived.has(change.entry.origin()))
  closed.map(change => change.number)
}

// Drops a stranded change that the manager has dealt with. Dismissing one again does nothing.
pub fn State.dismiss(edit self, number: Size) {
  claim succeeds == (1 <= number <= old @stranded_ever)
  claim @stranded == (old @stranded).filter(change => change.number != number)

  // One number never takes two changes with it, of which the manager may have read only one.
  claim @stranded.size >= old @stranded.size - 1

  proof number_is_unique(@stranded, number)
  if not @has_given(number) { fail NoSuchStranded { number } }
  @stranded.retain(change => change.number != number)
}

// The rest of this file has the terms and lemmas that claims use.

spec fn State.has_set_aside(self, entry: Entry) -> Bool {
  any stranded in @stranded { stranded.entry == entry.original_entry() }
}

// Whether the stranded list is the earlier one, and then the changes that are undone, each once and
// in order, with the next numbers. It may lack only those that are among the added entries.
pub spec fn State.accounts_for(self, earlier: State, undone: [Entry], added: [Entry]) -> Bool {
  changes = undone.filter(entry => entry.event is :changed(_))
  given = earlier.stranded_ever
  @stranded_ever == given + changes.size
    and (every kept in earlier.stranded { @stranded.has(kept) or has_change(added, kept.entry) })
    and (every i in 0..changes.size {
      has_change(added, changes[i]) or any listed in @stranded {
        listed.number == given + i + 1 and listed.entry == changes[i].original_entry()
      }
    })
    and every listed in @stranded {
      earlier.stranded.has(listed)
        or given < listed.number <= given + changes.size
          and listed.entry == changes[listed.number - given - 1].original_entry()
    }
}

// Whether this is the earlier state, less any number of its stranded changes.
pub spec fn State.only_drops_stranded(self, earlier: State) -> Bool {
  identical(@menu, earlier.menu)
    and @position == earlier.position
    and @role == earlier.role
    and @stranded_ever == earlier.stranded_ever
    and every change in @stranded { earlier.stranded.has(change) }
}

// The numbers of the changes that aren't closed still go up.
proof fn order_is_kept(stranded: [Stranded], arrived: Set<Position>) {
  require every i in 1..stranded.size { stranded[i - 1].number < stranded[i].number }

  spec left = stranded.filter(change => not arrived.has(change.entry.origin()))
  claim every i in 1..left.size { left[i - 1].number < left[i].number }
  claim if left.size > 0 {
    left[left.size - 1].number <= stranded[stranded.size - 1].number
  }

  if stranded.size > 0 { order_is_kept(stranded[..stranded.size - 1], arrived) }
}

// No two stranded changes share a number.
proof fn number_is_unique(stranded: [Stranded], number: Int) {
  require every i in 1..stranded.size { stranded[i - 1].number < stranded[i].number }

  claim stranded.count(change => change.number != number) >= stranded.size - 1

  if stranded.last() is some(last) {
    earlier = stranded[..stranded.size - 1]
    number_is_unique(earlier, number)
  }
}
