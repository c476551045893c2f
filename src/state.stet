// All that one copy knows, and the only ways in which that can change. Nothing here uses a file.
import json { Json }
import ./history { Entry, Fork, Position, Stamp }
import ./menu { Edit, Menu }

pub type Role = primary | replica

// A change that was undone. Its number is its own, since two stranded changes may have had the same
// number in the log.
pub data Stranded { number: Size, entry: Entry }

pub type State {
  pub readonly role: Role = :replica,
  pub readonly position: Position = history.beginning,
  pub readonly menu: Menu = Menu {},
  pub readonly stranded: List<Stranded> = [],
  pub readonly stranded_ever: Size = 0,  // This counts the dismissed ones too.
}

pub State is Json

pub data NotPrimary {}

pub data NoSuchStranded { number: Size }

// A warning that a stranded change added, and that the menu doesn't have now.
pub data MissingWarning { number: Size, dish: Text, allergen: Text }

// Why a copy won't follow another.
pub type Objection =
  | unrelated   // They began as different menus.
  | superseded  // The other is in an earlier term.
  | behind      // The other has only a part of this copy's history.
  | rival       // Each has entries that the other lacks, and neither outranks the other.

// An entry doesn't fit the position or the menu that it meets, which only damage can cause.
pub data Misfit { number: Size }

pub fn State.new() -> State { State {} }

pub fn State.is_empty(self) -> Bool { @position.number == 0 }

// Moves forward by one entry.
pub fn State.apply(edit self, entry: Entry) {
  misfit = Misfit { number: entry.position.number }
  if not entry.comes_right_after(@position) { fail misfit }
  if entry.event is :changed(change) and not @menu.apply(change) { fail misfit }
  @position = entry.position
}

// Makes an edit, and returns its entry for the log, or none if the dish is already that way.
pub fn State.edit_dish(edit self, name: Str, request: Edit, stamp: Stamp) -> Entry? {
  if @role is not :primary { fail NotPrimary {} }
  change = try @menu.change_for(name, request)
  entry = @position.next_entry(@position.term, stamp, :changed(change))
  @apply(entry)
  entry
}

// Makes this copy the primary of a new term, and returns the entry that records it. The term is
// above both its own and `rival_term`.
pub fn State.promote(edit self, stamp: Stamp, rival_term: Size = 0) -> Entry {
  entry = @position.next_entry(max(@position.term, rival_term) + 1, stamp, :promoted)
  @apply(entry)
  @role = :primary
  entry
}

fn objection_to(fork: Fork) -> Objection? {
  ours = try fork.ours.last()
  theirs = fork.theirs.last()?.position else fork.shared
  if fork.shared == history.beginning { return :unrelated }
  if theirs.term < ours.position.term { return :superseded }
  if theirs.term > ours.position.term { return none }
  if fork.theirs.is_empty() { :behind } else { :rival }
}

// Moves back by one entry.
fn State.undo(edit self, entry: Entry) {
  misfit = Misfit { number: entry.position.number }
  if entry.position != @position { fail misfit }
  if entry.event is :changed(change) and not @menu.undo(change) { fail misfit }
  @position = entry.follows
}

fn State.set_aside(edit self, entries: [Entry]) {
  for entry in entries {
    if entry.event is not :changed(_) { continue }
    @stranded_ever += 1
    @stranded.push(Stranded { number: @stranded_ever, entry })
  }
}

// Takes on another copy's history, as a replica. Changes that only this copy has are set aside and
// undone first. After a Misfit the state is partly changed, and has to be thrown away.
pub fn State.follow(edit self, fork: Fork) {
  if objection_to(fork) is some(objection) { fail objection }
  @set_aside(fork.ours)
  for entry in reverse fork.ours { @undo(entry) }
  for entry in fork.theirs { @apply(entry) }
  @role = :replica
}

// Drops a stranded change that the manager has dealt with. Dismissing one again does nothing.
pub fn State.dismiss(edit self, number: Size) {
  if not (1 <= number <= @stranded_ever) { fail NoSuchStranded { number } }
  @stranded.retain(change => change.number != number)
}

pub fn State.missing_warnings(self) -> List<MissingWarning> {
  var missing = List<MissingWarning>()
  for stranded in @stranded {
    :changed(change) = stranded.entry.event else continue
    for allergen in change.added_warnings() {
      if menu.warns_of(@menu.dish(@menu.spelling_of(change.name)), allergen) { continue }
      missing.push(MissingWarning { number: stranded.number, dish: change.name, allergen })
    }
  }

  missing
}
