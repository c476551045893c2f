// The entries of a log, and the positions that tell one history from another.
import json { Json }
import ./menu { Change }

// A point in one history. Two copies can each write an entry with the same number, even in the same
// term, so every entry also gets a random id.
pub data Position { number: Size, term: Size, id: Int }

// Where a log is before its first entry.
pub const beginning = Position { number: 0, term: 0, id: 0 }

pub type Event = promoted | changed(Change)

pub data Entry { position: Position, follows: Position, time: Moment, event: Event }

// The last position that two histories share, and the entries that each has after it, oldest first.
pub data Fork { shared: Position, ours: List<Entry>, theirs: List<Entry> }

// What a new entry needs from the outside world.
pub data Stamp { id: Int, time: Moment }

pub Position is Json
pub Entry is Json

// Makes the entry that comes right after this position.
pub fn Position.next_entry(self, term: Size, stamp: Stamp, take event: Event) -> Entry {
  position = Position { number: @number + 1, term, id: stamp.id }
  Entry { position, follows: self, time: stamp.time, event }
}

pub fn Entry.comes_right_after(self, position: Position) -> Bool {
  @follows == position
    and @position.number - 1 == position.number
    and @position.term >= position.term
}
