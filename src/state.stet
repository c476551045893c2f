// All that one copy knows, and the only ways in which that can change. Nothing here uses a file.
import json { Json }
import ./history {
  Entry, Fork, Position, Stamp, adds_warning, drops_warning, gives, gives_menu, has_change,
  has_consent, lead, needs_choice, replayed,
}
import ./menu { Dish, Edit, Menu, has_exact_warning, has_matching_warning, has_warning_with_key_of }
import ./names

pub type Role = primary | replica

// A change that was undone, or whose recovery was. Its number is its own, since two stranded
// changes may have had the same number in the log.
pub data Stranded { number: Size, entry: Entry }

// The order in which changes were made. After two failovers, their numbers may be in another.
pub fn Stranded.order(self) -> (Size, Size, Size) {
  (@entry.origin().term, @entry.origin().number, @number)
}

pub type State {
  pub readonly role: Role = :replica,
  pub readonly position: Position = history.beginning,
  pub readonly menu: Menu = Menu {},
  pub readonly stranded: List<Stranded> = [],
  pub readonly stranded_ever: Size = 0,  // This counts the dismissed ones too.
}
  // The stranded changes' numbers go up. Reading a checkpoint tests this too, in one pass.
  claim every change in @stranded { 1 <= change.number <= @stranded_ever }
  claim every i in 1..@stranded.size { @stranded[i - 1].number < @stranded[i].number }

  // Nothing but dismissing or closing takes a change off the stranded list.
  claim every method except [dismiss, close, follow] {
    every kept in (old self).stranded { @stranded.has(kept) }
  }

  // A number is never reused, even after its change is dismissed.
  claim every method {
    @stranded_ever >= (old self).stranded_ever and every change in @stranded {
      (old self).stranded.has(change) or change.number > (old self).stranded_ever
    }
  }

pub State is Json

pub data NotPrimary {}

pub data NoSuchStranded { number: Size }

// A warning that a stranded change added, and that the menu doesn't have now.
pub data MissingWarning { number: Size, dish: Text, allergen: Text }

// What following another copy did to the stranded list. A change may be in both of these.
pub data Reconciled { set_aside: List<Stranded>, closed: List<Size> }

// Why a copy won't follow another.
pub type Objection =
  | unrelated   // They began as different menus.
  | superseded  // The other is in an earlier term, and if it's a rival, this copy was chosen.
  | behind      // The other has only a part of this copy's history.
  | tied        // They're in the same term, and each has entries that the other lacks.
  | undecided   // They're rivals in different terms, and the manager has yet to choose.

// An entry doesn't fit the position or the menu that it meets, which only damage can cause.
pub data Misfit { number: Size }

pub fn Misfit.message(self) -> Text { "entry {@number} doesn't fit the history before it" }

pub fn State.new() -> State { State {} }

pub fn State.is_empty(self) -> Bool { @position.number == 0 }

// Whether a stranded change has ever had this number, even if it's no longer listed.
pub fn State.has_given(self, number: Size) -> Bool { 1 <= number <= @stranded_ever }

spec fn State.has_exact_warning(self, name: Str, allergen: Str) -> Bool {
  has_exact_warning(@menu.dish(name), allergen)
}

// Like `has_exact_warning`, however the menu spells the dish and the allergen.
spec fn State.has_matching_warning(self, name: Str, allergen: Str) -> Bool {
  has_matching_warning(@menu.dish(@menu.spelling_of(name)), allergen)
}

// Moves forward by one entry.
pub fn State.apply(edit self, entry: Entry) {
  // It takes the very next entry of its own history, and no other.
  claim succeeds
    == (entry.follows == old @position
      and entry.position.number == old @position.number + 1
      and entry.position.term >= old @position.term
      and if entry.event is :changed(change) { (old self).menu.dish(change.name) == change.before })
  claim if succeeds { @position == entry.position }
  claim every name: Text {
    @menu.dish(name)
      == if succeeds and entry.event is :changed(change) and change.name == name {
        change.after
      } else {
        (old self).menu.dish(name)
      }
  }

  misfit = Misfit { number: entry.position.number }
  if not entry.comes_right_after(@position) { fail misfit }
  if entry.event is :changed(change) and not @menu.apply(change) { fail misfit }
  @position = entry.position
}

// Makes an edit, and returns its entry for the log, or none if the dish is already that way.
pub fn State.edit_dish(edit self, name: Str, request: Edit, stamp: Stamp) -> Entry? {
  claim if old @role is :replica { fails }

  // The entry is the next one, and says all that happened to the menu.
  claim if succeeds and result is some(entry) {
    lead(old @position, [entry], @position) and gives_menu(old @menu, [entry], @menu)
  }

  // A warning goes only if the manager names it and its dish, or removes the dish.
  claim every other: Text, allergen: Text {
    if succeeds
        and (old self).has_exact_warning(other, allergen)
        and not @has_exact_warning(other, allergen) {
      other == (old self).menu.spelling_of(name)
        and (request is :remove
          or request is :unwarn(named) and names.key(named) == names.key(allergen))
    }
  }

  // A primary takes any warning for a dish that it lists, however that's spelled.
  spec listed = (old self).menu.spelling_of(name)
  claim if old @role is :primary
      and (old self).menu.dish(listed) is not none
      and request is :warn(_) {
    succeeds
  }

  claim if succeeds and request is :add(_, allergens) | :warn(allergens) {
    @menu.dish(listed) is some(dish)
      and every allergen in allergens { has_warning_with_key_of(dish, allergen) }
  }

  if @role is not :primary { fail NotPrimary {} }
  change = try @menu.change_for(name, request)
  entry = @position.next_entry(@position.term, stamp, :changed(change))
  @apply(entry)
  entry
}

// Makes this copy the primary of a new term, and returns the entry that records it. The term is
// above both its own and `rival_term`, and `over` has the promotions that it's chosen over.
pub fn State.promote(
  edit self,
  stamp: Stamp,
  rival_term: Size = 0,
  over: [Position] = [],
) -> Entry {
  claim succeeds and @role is :primary and @position.term > max(old @position.term, rival_term)
  claim every name: Text { @menu.dish(name) == (old self).menu.dish(name) }
  claim succeeds and result.over == over

  var entry = @position.next_entry(max(@position.term, rival_term) + 1, stamp, :promoted)
  entry.over = over
  @apply(entry)
  @role = :primary
  entry
}

fn objection_to(fork: Fork) -> Objection? {
  ours = try fork.ours.last()
  theirs = fork.theirs.last()?.position else fork.shared
  if fork.shared == history.beginning { return :unrelated }

  // Choosing a copy puts it in the later term, but being there doesn't show that it was chosen.
  if theirs.term < ours.position.term {
    return if needs_choice(fork.ours, fork.theirs) { :undecided } else { :superseded }
  }

  if theirs.term > ours.position.term {
    return if needs_choice(fork.theirs, fork.ours) { :undecided } else { none }
  }

  if fork.theirs.is_empty() { :behind } else { :tied }
}

// Applies the entries, oldest first.
fn State.advance(edit self, entries: [Entry]) {
  claim if succeeds { lead(old @position, entries, @position) }
  claim if succeeds { gives_menu(old @menu, entries, @menu) }
  claim every position: Position, end: Menu {
    if lead(old @position, entries, position) and gives_menu(old @menu, entries, end) { succeeds }
  }

  claim every name: Text, allergen: Text {
    if succeeds
        and (old self).has_exact_warning(name, allergen)
        and not @has_exact_warning(name, allergen) {
      any entry in entries { drops_warning(entry, name, allergen) }
    }
  }

  for at, entry in entries {
    invariant lead(old @position, entries[..at], @position)
    invariant gives_menu(old @menu, entries[..at], @menu)

    prove every end: Menu {
      if gives_menu(old @menu, entries, end) and entry.event is :changed(change) {
        @menu.dish(change.name) == change.before
      }
    }

    @apply(entry)
  }
}

// Undoes the entries, newest first.
fn State.rewind(edit self, entries: [Entry]) {
  claim if succeeds and entries.last() is some(last) { last.position == old @position }
  claim every position: Position, start: Menu {
    if lead(position, entries, old @position) and gives_menu(start, entries, old @menu) {
      succeeds and @position == position
    }
  }

  claim every name: Text, start: Dish? {
    if succeeds and gives(start, entries, name, (old self).menu.dish(name)) {
      @menu.dish(name) == start
    }
  }

  claim every name: Text, allergen: Text {
    if succeeds
        and (old self).has_exact_warning(name, allergen)
        and not @has_exact_warning(name, allergen) {
      any entry in entries { adds_warning(entry, name, allergen) }
    }
  }

  for at, entry in reverse entries {
    invariant if at == entries.size {
      @position == old @position
    } else {
      entries[entries.size - 1].position == old @position and @position == entries[at].follows
    }

    invariant every name: Text, start: Dish? {
      if gives(start, entries, name, (old self).menu.dish(name)) {
        gives(start, entries[..at], name, @menu.dish(name))
      }
    }

    misfit = Misfit { number: entry.position.number }
    if entry.position != @position { fail misfit }
    if entry.event is :changed(change) and not @menu.undo(change) { fail misfit }
    @position = entry.follows
  }
}

spec fn State.has_set_aside(self, entry: Entry) -> Bool {
  any stranded in @stranded { stranded.entry == entry.original_entry() }
}

// Whether the stranded list is the earlier one, and then the changes that are undone, each once and
// in order, with the next numbers. It may lack only those that are among the added entries.
pub spec fn State.accounts_for(self, earlier: State, undone: [Entry], added: [Entry]) -> Bool {
  changes = undone.filter(entry => entry.event is :changed(_))
  given = earlier.stranded_ever
  @stranded_ever == given + changes.size
    and (every kept in earlier.stranded { @stranded.has(kept) or has_change(added, kept.entry) })
    and (every i in 0..changes.size {
      has_change(added, changes[i]) or any listed in @stranded {
        listed.number == given + i + 1 and listed.entry == changes[i].original_entry()
      }
    })
    and every listed in @stranded {
      earlier.stranded.has(listed)
        or given < listed.number <= given + changes.size
          and listed.entry == changes[listed.number - given - 1].original_entry()
    }
}

fn State.set_aside(edit self, entries: [Entry]) {
  spec changes = entries.filter(entry => entry.event is :changed(_))
  spec kept = old @stranded.size
  claim @stranded.size == kept + changes.size
    and @stranded_ever == old @stranded_ever + changes.size
  claim every i in 0..kept { @stranded[i] == (old @stranded)[i] }
  claim every i in 0..changes.size {
    @stranded[kept + i].entry == changes[i].original_entry()
      and @stranded[kept + i].number == old @stranded_ever + i + 1
  }

  claim every entry in entries {
    if entry.event is :changed(_) { @has_set_aside(entry) }
  }

  for entry in entries {
    if entry.event is not :changed(_) { continue }
    @stranded_ever += 1
    @stranded.push(Stranded { number: @stranded_ever, entry: entry.original_entry() })
  }
}

// Drops the stranded changes that these entries have brought into the copy's history, and returns
// their numbers.
pub fn State.close(edit self, entries: [Entry]) -> List<Size> {
  claim every change: Stranded {
    @stranded.has(change) == ((old @stranded).has(change) and not has_change(entries, change.entry))
  }

  if @stranded.is_empty() { return [] }
  arrived = Set.of(entries.map(entry => entry.origin()))
  closed = @stranded.filter(change => arrived.has(change.entry.origin()))
  proof order_is_kept(@stranded, arrived)
  @stranded.retain(change => not arrived.has(change.entry.origin()))
  closed.map(change => change.number)
}

// The numbers of the changes that aren't closed still go up.
proof fn order_is_kept(stranded: [Stranded], arrived: Set<Position>) {
  require every i in 1..stranded.size { stranded[i - 1].number < stranded[i].number }

  spec left = stranded.filter(change => not arrived.has(change.entry.origin()))
  claim every i in 1..left.size { left[i - 1].number < left[i].number }
  claim if left.size > 0 {
    left[left.size - 1].number <= stranded[stranded.size - 1].number
  }

  if stranded.size > 0 { order_is_kept(stranded[..stranded.size - 1], arrived) }
}

// Takes on another copy's history, as a replica. Changes that only this copy has are set aside and
// undone first. After a Misfit the state is partly changed, and has to be thrown away.
pub fn State.follow(edit self, fork: Fork) -> Reconciled {
  // If each dish was what our entries made of it since the fork, it's now what theirs make of it.
  claim every name: Text, at_fork: Dish? {
    if succeeds and gives(at_fork, fork.ours, name, (old self).menu.dish(name)) {
      gives(at_fork, fork.theirs, name, @menu.dish(name))
    }
  }

  // If both logs are true, a copy that's only behind, or that meets a later term of the same menu,
  // does follow, unless that's a rival which wasn't chosen. It then has the other's dishes.
  claim every at_fork: Menu, their_menu: Menu {
    if lead(fork.shared, fork.ours, old @position)
        and lead(fork.shared, fork.theirs, fork.their_position())
        and gives_menu(at_fork, fork.ours, old @menu)
        and gives_menu(at_fork, fork.theirs, their_menu)
        and (fork.ours.size == 0
          or fork.shared != history.beginning
            and fork.their_position().term > old @position.term
            and not needs_choice(fork.theirs, fork.ours)) {
      succeeds and every name: Text { @menu.dish(name) == their_menu.dish(name) }
    }
  }

  // Each objection is given in just one situation, and changes nothing.
  spec has_own = fork.ours.size > 0
  spec has_diverged = has_own and fork.shared != history.beginning
  spec our_term = old @position.term
  spec their_term = fork.their_position().term
  spec is_undecided = their_term < our_term and needs_choice(fork.ours, fork.theirs)
    or their_term > our_term and needs_choice(fork.theirs, fork.ours)
  claim if lead(fork.shared, fork.ours, old @position) {
    (fails Objection.unrelated) == (has_own and fork.shared == history.beginning)
      and (fails Objection.superseded)
        == (has_diverged and their_term < our_term and not is_undecided)
      and (fails Objection.behind)
        == (has_diverged and their_term == our_term and fork.theirs.size == 0)
      and (fails Objection.tied)
        == (has_diverged and their_term == our_term and fork.theirs.size > 0)
      and (fails Objection.undecided) == (has_diverged and is_undecided)
  }

  claim if fails Objection(_) { identical(self, old self) }

  claim if succeeds {
    @role is :replica and lead(fork.shared, fork.theirs, @position)
  }

  // Only a later term can have anything undone, and every change that's undone is set aside.
  claim if succeeds and fork.ours.size > 0 { @position.term > old @position.term }
  claim every entry in fork.ours {
    if succeeds and entry.event is :changed(_) {
      @has_set_aside(entry) or has_change(fork.theirs, entry)
    }
  }

  // Nothing else is set aside, and nothing twice. Just the changes that arrive are closed.
  claim if succeeds { @accounts_for(old self, fork.ours, fork.theirs) }
  claim if succeeds {
    every change in @stranded { not has_change(fork.theirs, change.entry) }
  }

  // A copy never forgets a promotion, whatever the other's term, unless the manager chose that.
  claim if succeeds { has_consent(fork.ours, fork.theirs) }

  // If a warning has gone, either the new history took it off, or it's there for the manager to
  // read, or the change that added it was closed.
  claim every name: Text, allergen: Text {
    if succeeds
        and (old self).has_exact_warning(name, allergen)
        and not @has_exact_warning(name, allergen) {
      (any entry in fork.theirs { drops_warning(entry, name, allergen) })
        or any entry in fork.ours {
          adds_warning(entry, name, allergen)
            and (@has_set_aside(entry) or has_change(fork.theirs, entry))
        }
    }
  }

  // Someone who reads only this copy's menu isn't left unwarned by a change that's set aside. The
  // original of a recovery may spell the dish another way.
  claim every entry in fork.ours, name: Text, allergen: Text {
    if succeeds and adds_warning(entry, name, allergen) and not has_change(fork.theirs, entry) {
      entry.original_entry().event is :changed(original)
        and names.key(original.name) == names.key(name)
        and (@has_matching_warning(original.name, allergen) or any warning in @missing_warnings() {
          warning.dish == original.name and warning.allergen == allergen
        })
    }
  }

  if objection_to(fork) is some(objection) { fail objection }
  kept = @stranded.size
  @set_aside(fork.ours)
  set_aside = copy @stranded[kept..]
  @rewind(fork.ours)
  if @position != fork.shared { fail Misfit { number: @position.number } }
  @advance(fork.theirs)
  @role = :replica
  closed = @close(fork.theirs)
  prove every entry in fork.ours, name: Text, allergen: Text {
    if adds_warning(entry, name, allergen) and not has_change(fork.theirs, entry) {
      entry.original_entry().event is :changed(original) and any stranded in @stranded {
        stranded.entry == entry.original_entry()
          and adds_warning(stranded.entry, original.name, allergen)
      }
    }
  }

  Reconciled { set_aside, closed }
}

// Whether this is the earlier state, less any number of its stranded changes.
pub spec fn State.only_drops_stranded(self, earlier: State) -> Bool {
  identical(@menu, earlier.menu)
    and @position == earlier.position
    and @role == earlier.role
    and @stranded_ever == earlier.stranded_ever
    and every change in @stranded { earlier.stranded.has(change) }
}

// Drops a stranded change that the manager has dealt with. Dismissing one again does nothing.
pub fn State.dismiss(edit self, number: Size) {
  claim succeeds == (1 <= number <= old @stranded_ever)
  claim every kept in old @stranded { kept.number == number or @stranded.has(kept) }
  claim @stranded == (old @stranded).filter(change => change.number != number)

  // One number never takes two changes with it, of which the manager may have read only one.
  claim @stranded.size >= old @stranded.size - 1

  proof number_is_unique(@stranded, number)
  if not @has_given(number) { fail NoSuchStranded { number } }
  @stranded.retain(change => change.number != number)
}

// No two stranded changes share a number.
proof fn number_is_unique(stranded: [Stranded], number: Int) {
  require every i in 1..stranded.size { stranded[i - 1].number < stranded[i].number }

  claim stranded.count(change => change.number != number) >= stranded.size - 1

  if stranded.last() is some(last) {
    earlier = stranded[..stranded.size - 1]
    number_is_unique(earlier, number)
  }
}

// Whether the list has each warning that this change added and the menu lacks.
spec fn State.lists_missing(self, stranded: Stranded, missing: [MissingWarning]) -> Bool {
  every dish: Text, allergen: Text {
    if adds_warning(stranded.entry, dish, allergen) and not @has_matching_warning(dish, allergen) {
      missing.has(MissingWarning { number: stranded.number, dish, allergen })
    }
  }
}

pub fn State.missing_warnings(self) -> List<MissingWarning> {
  // It has every warning that a stranded change added and the menu lacks, and no other.
  claim every stranded in @stranded { @lists_missing(stranded, result) }
  claim every warning in result {
    not @has_matching_warning(warning.dish, warning.allergen) and any stranded in @stranded {
      stranded.number == warning.number
        and adds_warning(stranded.entry, warning.dish, warning.allergen)
    }
  }

  var missing = List<MissingWarning>()
  for at, stranded in @stranded {
    invariant every done in @stranded[..at] { @lists_missing(done, missing) }

    :changed(change) = stranded.entry.event else continue
    added = change.added_warnings()
    if added.is_empty() { continue }
    dish = @menu.dish(@menu.spelling_of(change.name))
    spec earlier = missing
    for next, allergen in added {
      invariant every warning in earlier { missing.has(warning) }
      invariant every done in added[..next] {
        @has_matching_warning(change.name, done) or missing.has(MissingWarning {
          number: stranded.number,
          dish: change.name,
          allergen: done,
        })
      }

      if has_matching_warning(dish, allergen) { continue }
      missing.push(MissingWarning { number: stranded.number, dish: change.name, allergen })
    }
  }

  missing
}
