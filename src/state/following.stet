// Taking on another copy's history in a shipment, or objecting to it.
part of state

// What following another copy did to the stranded list. A change may be in both of these.
pub data Reconciled { set_aside: List<Stranded>, closed: List<Size> }

// Why a copy won't follow another.
pub type Objection =
  | unrelated   // They began as different menus.
  | superseded  // The other is in an earlier term, and if it's a rival, this copy was chosen.
  | behind      // The other has only a part of this copy's history.
  | tied        // They're in the same term, and each has entries that the other lacks.
  | undecided   // They're rivals in different terms, and the manager has yet to choose.

// Takes on another copy's history, as a replica. Changes that only this copy has are set aside and
// undone first. After a Misfit the state is partly changed, and has to be thrown away.
pub fn State.follow(edit self, fork: Fork) -> Reconciled {
  // If each dish was what our entries made of it since the fork, it's now what theirs make of it.
  claim if succeeds { keeps_menu_true(old @menu, fork.ours, fork.theirs, @menu) }

  // A copy that ought to follow does, and then has the other's dishes.
  claim every at_fork: Menu, their_menu: Menu {
    if (old self).ought_to_follow(fork, at_fork, their_menu) {
      succeeds and every name: Text { @menu.dish(name) == their_menu.dish(name) }
    }
  }

  // Each objection is given in just one situation, and changes nothing.
  claim every objection: Objection {
    if lead(fork.shared, fork.ours, old @position) {
      (fails Objection(given) and given == objection) == is_due(objection, fork, old @position.term)
    }
  }

  claim if fails Objection(_) { identical(self, old self) }
  claim if succeeds {
    @role is :replica and lead(fork.shared, fork.theirs, @position)
  }

  // Only a later term can have anything undone, and a promotion only if the manager chose that.
  claim if succeeds and fork.ours.size > 0 { @position.term > old @position.term }
  claim if succeeds { has_consent(fork.ours, fork.theirs) }

  // Just what's undone is set aside, and only once. Just the changes that arrive are closed.
  claim if succeeds { @keeps_undone_changes(fork) }
  claim if succeeds { @accounts_for(old self, fork.ours, fork.theirs) }
  claim if succeeds {
    every change in @stranded { not has_change(fork.theirs, change.entry) }
  }

  // No warning silently vanishes.
  claim if succeeds { @explains_lost_warnings(old self, fork) }
  claim if succeeds { @shows_undone_warnings(fork, @missing_warnings()) }

  if objection_to(fork) is some(objection) { fail objection }
  kept = @stranded.size
  @set_aside(fork.ours)
  set_aside = copy @stranded[kept..]
  @rewind(fork.ours)
  if @position != fork.shared { fail Misfit { number: @position.number } }
  @advance(fork.theirs)
  @role = :replica
  closed = @close(fork.theirs)
  proof set_aside_warnings_show(self, fork)
  Reconciled { set_aside, closed }
}

fn objection_to(fork: Fork) -> Objection? {
  ours = try fork.ours.last()
  theirs = fork.theirs.last()?.position else fork.shared
  if fork.shared == history.beginning { return :unrelated }

  // Choosing a copy puts it in the later term, but being there doesn't show that it was chosen.
  if theirs.term < ours.position.term {
    return if needs_choice(fork.ours, fork.theirs) { :undecided } else { :superseded }
  }

  if theirs.term > ours.position.term {
    return if needs_choice(fork.theirs, fork.ours) { :undecided } else { none }
  }

  if fork.theirs.is_empty() { :behind } else { :tied }
}

// Undoes the entries, newest first.
fn State.rewind(edit self, entries: [Entry]) {
  claim if succeeds and entries.last() is some(last) { last.position == old @position }
  claim every position: Position, start: Menu {
    if lead(position, entries, old @position) and gives_menu(start, entries, old @menu) {
      succeeds and @position == position
    }
  }

  claim every name: Text, start: Dish? {
    if succeeds and gives(start, entries, name, (old self).menu.dish(name)) {
      @menu.dish(name) == start
    }
  }

  claim every name: Text, allergen: Text {
    if succeeds
        and (old self).has_exact_warning(name, allergen)
        and not @has_exact_warning(name, allergen) {
      any entry in entries { adds_warning(entry, name, allergen) }
    }
  }

  for at, entry in reverse entries {
    invariant if at == entries.size {
      @position == old @position
    } else {
      entries[entries.size - 1].position == old @position and @position == entries[at].follows
    }

    invariant every name: Text, start: Dish? {
      if gives(start, entries, name, (old self).menu.dish(name)) {
        gives(start, entries[..at], name, @menu.dish(name))
      }
    }

    misfit = Misfit { number: entry.position.number }
    if entry.position != @position { fail misfit }
    if entry.event is :changed(change) and not @menu.undo(change) { fail misfit }
    @position = entry.follows
  }
}

// Applies the entries, oldest first.
fn State.advance(edit self, entries: [Entry]) {
  claim if succeeds { lead(old @position, entries, @position) }
  claim if succeeds { gives_menu(old @menu, entries, @menu) }
  claim every position: Position, end: Menu {
    if lead(old @position, entries, position) and gives_menu(old @menu, entries, end) { succeeds }
  }

  claim every name: Text, allergen: Text {
    if succeeds
        and (old self).has_exact_warning(name, allergen)
        and not @has_exact_warning(name, allergen) {
      any entry in entries { drops_warning(entry, name, allergen) }
    }
  }

  for at, entry in entries {
    invariant lead(old @position, entries[..at], @position)
    invariant gives_menu(old @menu, entries[..at], @menu)

    prove every end: Menu {
      if gives_menu(old @menu, entries, end) and entry.event is :changed(change) {
        @menu.dish(change.name) == change.before
      }
    }

    @apply(entry)
  }
}

// The rest of this file has the terms and the lemma that `follow`'s claims use.

// Whether both logs are true, and this copy is only behind, or meets a later term of the same menu
// that isn't a rival which has yet to be chosen.
spec fn State.ought_to_follow(self, fork: Fork, at_fork: Menu, their_menu: Menu) -> Bool {
  lead(fork.shared, fork.ours, @position)
    and lead(fork.shared, fork.theirs, fork.their_position())
    and gives_menu(at_fork, fork.ours, @menu)
    and gives_menu(at_fork, fork.theirs, their_menu)
    and (fork.ours.size == 0
      or fork.shared != history.beginning
        and fork.their_position().term > @position.term
        and not needs_choice(fork.theirs, fork.ours))
}

// Whether this is the situation that the objection is for.
spec fn is_due(objection: Objection, fork: Fork, our_term: Size) -> Bool {
  has_own = fork.ours.size > 0
  has_diverged = has_own and fork.shared != history.beginning
  their_term = fork.their_position().term
  is_undecided = their_term < our_term and needs_choice(fork.ours, fork.theirs)
    or their_term > our_term and needs_choice(fork.theirs, fork.ours)
  match objection {
    :unrelated => has_own and fork.shared == history.beginning
    :superseded => has_diverged and their_term < our_term and not is_undecided
    :behind => has_diverged and their_term == our_term and fork.theirs.size == 0
    :tied => has_diverged and their_term == our_term and fork.theirs.size > 0
    :undecided => has_diverged and is_undecided
  }
}

// Whether each change that was undone is set aside, or has arrived again.
spec fn State.keeps_undone_changes(self, fork: Fork) -> Bool {
  every entry in fork.ours {
    if entry.event is :changed(_) { @has_set_aside(entry) or has_change(fork.theirs, entry) }
  }
}

// If a warning has gone, either the new history took it off, or it's there for the manager to read,
// or the change that added it was closed.
spec fn State.explains_lost_warnings(self, earlier: State, fork: Fork) -> Bool {
  every name: Text, allergen: Text {
    if earlier.has_exact_warning(name, allergen) and not @has_exact_warning(name, allergen) {
      (any entry in fork.theirs { drops_warning(entry, name, allergen) })
        or any entry in fork.ours {
          adds_warning(entry, name, allergen)
            and (@has_set_aside(entry) or has_change(fork.theirs, entry))
        }
    }
  }
}

// Someone who reads only this copy's menu isn't left unwarned by a change that's set aside. The
// original of a recovery may spell the dish another way.
spec fn State.shows_undone_warnings(self, fork: Fork, missing: [MissingWarning]) -> Bool {
  every entry in fork.ours, name: Text, allergen: Text {
    if adds_warning(entry, name, allergen) and not has_change(fork.theirs, entry) {
      entry.original_entry().event is :changed(original)
        and names.key(original.name) == names.key(name)
        and (@has_matching_warning(original.name, allergen) or any warning in missing {
          warning.dish == original.name and warning.allergen == allergen
        })
    }
  }
}

// A recovery's original has all of its warnings, so setting that aside is enough to show them.
proof fn set_aside_warnings_show(state: State, fork: Fork) {
  require state.keeps_undone_changes(fork)

  claim state.shows_undone_warnings(fork, state.missing_warnings())

  prove every entry in fork.ours, name: Text, allergen: Text {
    if adds_warning(entry, name, allergen) and not has_change(fork.theirs, entry) {
      entry.original_entry().event is :changed(original) and any stranded in state.stranded {
        stranded.entry == entry.original_entry()
          and adds_warning(stranded.entry, original.name, allergen)
      }
    }
  }
}
