// The entries of a log, and the positions that tell one history from another.
import json { Json }
import ./menu { Change, Dish, Menu, has_exact_warning }
import ./names

// A point in one history. Two copies can each write an entry with the same number, even in the same
// term, so every entry also gets a random id.
pub data Position { number: Size, term: Size, id: Int }

// Where a log is before its first entry.
pub const beginning = Position { number: 0, term: 0, id: 0 }

pub type Event = promoted | changed(Change)

pub data Entry {
  position: Position,
  follows: Position,
  time: Moment,
  event: Event,

  // A promotion that the manager made over another copy names that copy's promotions, and may leave
  // out those that both had.
  over: List<Position> = [],

  // In a recovery, the event is what it did to the primary's dish, which may be nothing, and this
  // is the stranded change. It's behind a pointer so that other entries stay small.
  recovers: Frozen<Original>? = none,
} where recovers is none or is_recovery_of(event, recovers)

// A change as the manager first made it. However often it's recovered, its position identifies it.
pub data Original { position: Position, follows: Position, time: Moment, change: Change }

// If a recovery is undone, its original is what's set aside, so that has to have its warnings.
fn is_recovery_of(event: Event, recovers: Frozen<Original>?) -> Bool {
  event is :changed(change)
    and recovers is some(original)
    and names.key(change.name) == names.key(original.change.name)
    and change.added_warnings().all(allergen => original.change.added_warnings().has(allergen))
}

// The last position that two histories share, and the entries that each has after it, oldest first.
pub data Fork { shared: Position, ours: List<Entry>, theirs: List<Entry> }

// What a new entry needs from the outside world.
pub data Stamp { id: Int, time: Moment }

pub Position is Json
pub Entry is Json { omits_defaults = true }

// Makes the entry that comes right after this position.
pub fn Position.next_entry(self, term: Size, stamp: Stamp, take event: Event) -> Entry {
  position = Position { number: @number + 1, term, id: stamp.id }
  Entry { position, follows: self, time: stamp.time, event }
}

// The change that this entry recovers, or else its own. A promotion has none.
pub fn Entry.original(self) -> Original? {
  if @recovers is some(first) { return first }
  :changed(change) = @event else return none
  Original { position: @position, follows: @follows, time: @time, change }
}

// The entry that this one recovers, or else this one. That's what is set aside if it's undone.
pub fn Entry.original_entry(self) -> Entry {
  first = @recovers else return self
  Entry {
    position: first.position,
    follows: first.follows,
    time: first.time,
    event: :changed(first.change),
  }
}

// Two entries are the same change if they have the same origin.
pub fn Entry.origin(self) -> Position { @recovers?.position else @position }

// A history's entries are in this order.
pub fn Position.order(self) -> (Size, Size) { (@term, @number) }

pub fn Entry.comes_right_after(self, position: Position) -> Bool {
  @follows == position
    and @position.number - 1 == position.number
    and @position.term >= position.term
}

// Whether the manager has yet to choose between two sides of a fork, given the one that's in the
// later term first. That one has a promotion of its own, so they're rivals if the other has one
// too. A choice comes after the promotions that it names, so one in the shared part never counts.
pub fn needs_choice(later: [Entry], earlier: [Entry]) -> Bool {
  claim if result {
    any entry in earlier { entry.event is :promoted }
  }

  claim every at in 0..earlier.size {
    if is_latest_promotion(earlier, at) {
      result == every entry in later { not entry.over.has(earlier[at].position) }
    }
  }

  latest = earlier.last_where(entry => entry.event is :promoted) else return false
  not later.any(entry => entry.over.has(latest.position))
}

// The rest of this file defines the terms that claims use.

// Whether one of the entries is this change, or a recovery of it.
pub spec fn has_change(entries: [Entry], change: Entry) -> Bool {
  any entry in entries { entry.origin() == change.origin() }
}

spec fn is_latest_promotion(entries: [Entry], at: Int) -> Bool {
  entries[at].event is :promoted
    and every later in at + 1..entries.size { entries[later].event is not :promoted }
}

// If a promotion is undone, one of the entries that are added was made over the latest such one.
pub spec fn has_consent(undone: [Entry], added: [Entry]) -> Bool {
  every at in 0..undone.size {
    if is_latest_promotion(undone, at) {
      any entry in added { entry.over.has(undone[at].position) }
    }
  }
}

// Whether the entries lead from one position to another, one number at a time, and never back to an
// earlier term.
pub spec fn lead(from: Position, entries: [Entry], to: Position) -> Bool {
  (if entries.size == 0 {
    from == to
  } else {
    entries[0].follows == from and entries[entries.size - 1].position == to
  })
    and (every i in 1..entries.size { entries[i].follows == entries[i - 1].position })
    and (every i in 0..entries.size { entries[i].position.number == from.number + i + 1 })
    and every entry in entries { entry.position.term >= entry.follows.term }
}

// Where the other copy's history ends.
pub spec fn Fork.their_position(self) -> Position { @theirs.last()?.position else @shared }

// What the entries make of the dish with this name, if it was `start` before them.
pub spec fn replayed(start: Dish?, entries: [Entry], name: Str) -> Dish? {
  last = entries.last() else return start
  if last.event is :changed(change) and change.name == name { return change.after }
  replayed(start, entries[..entries.size - 1], name)
}

// Whether each change to the dish was made from what the earlier ones left.
spec fn were_made_from(start: Dish?, entries: [Entry], name: Str) -> Bool {
  last = entries.last() else return true
  earlier = entries[..entries.size - 1]
  were_made_from(start, earlier, name)
    and if last.event is :changed(change) and change.name == name {
      change.before == replayed(start, earlier, name)
    }
}

// Whether the entries are a true record of how the dish went from `start` to `end`.
pub spec fn gives(start: Dish?, entries: [Entry], name: Str, end: Dish?) -> Bool {
  were_made_from(start, entries, name) and replayed(start, entries, name) == end
}

// Whether the entries are a true record of how one menu became another.
pub spec fn gives_menu(start: Menu, entries: [Entry], end: Menu) -> Bool {
  every name: Text { gives(start.dish(name), entries, name, end.dish(name)) }
}

// Whether a copy's menu may go from `before` to `after`, as `added` take the place of `undone` at
// the end of its history.
pub spec fn keeps_menu_true(before: Menu, undone: [Entry], added: [Entry], after: Menu) -> Bool {
  every name: Text, at_fork: Dish? {
    if gives(at_fork, undone, name, before.dish(name)) {
      gives(at_fork, added, name, after.dish(name))
    }
  }
}

// A commit has to show only that. So however many there have been, a copy's menu is the one that
// its whole history gives.
pub proof fn menu_matches_whole_history(
  before: Menu,
  kept: [Entry],
  undone: [Entry],
  added: [Entry],
  after: Menu,
  name: Str,
) {
  require gives(none, kept + undone, name, before.dish(name))
  require keeps_menu_true(before, undone, added, after)

  claim gives(none, kept + added, name, after.dish(name))

  records_join(kept, undone, name)
  records_join(kept, added, name)
}

proof fn records_join(first: [Entry], second: [Entry], name: Str) {
  spec between = replayed(none, first, name)
  claim replayed(none, first + second, name) == replayed(between, second, name)
  claim were_made_from(none, first + second, name)
    == (were_made_from(none, first, name) and were_made_from(between, second, name))

  if second.size > 0 { records_join(first, second[..second.size - 1], name) }
}

pub spec fn adds_warning(entry: Entry, name: Str, allergen: Str) -> Bool {
  entry.event is :changed(change)
    and change.name == name
    and not has_exact_warning(change.before, allergen)
    and has_exact_warning(change.after, allergen)
}

pub spec fn drops_warning(entry: Entry, name: Str, allergen: Str) -> Bool {
  entry.event is :changed(change)
    and change.name == name
    and has_exact_warning(change.before, allergen)
    and not has_exact_warning(change.after, allergen)
}
