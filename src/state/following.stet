// Taking on another copy's history in a shipment, or objecting to it.
part of state

// What following another copy did to the stranded list. A change may be in both of these.
pub data Reconciled { set_aside: List<Stranded>, closed: List<Size> }

// Why a copy won't follow another.
pub type Objection =
  | unrelated   // They began as different menus.
  | superseded  // The other is in an earlier term, and if it's a rival, this copy was chosen.
  | behind      // The other has only a part of this copy's history.
  | tied        // They're in the same term, and each has entries that the other lacks.
  | undecided   // They're rivals in different terms, and the manager has yet to choose.

// Takes on another copy's history, as a replica. Changes that only this copy has are set aside and
// undone first. After a Misfit the state is partly changed, and has to be thrown away.
pub fn State.follow(edit self, fork: Fork) -> Reconciled {
  // If each dish was what our entries made of it since the fork, it's now what theirs make of it.
  claim every name: Text, at_fork: Dish? {
    if succeeds and gives(at_fork, fork.ours, name, (old self).menu.dish(name)) {
      gives(at_fork, fork.theirs, name, @menu.dish(name))
    }
  }

  // If both logs are true, a copy that's only behind, or that meets a later term of the same menu,
  // does follow, unless that's a rival which wasn't chosen. It then has the other's dishes.
  claim every at_fork: Menu, their_menu: Menu {
    if lead(fork.shared, fork.ours, old @position)
        and lead(fork.shared, fork.theirs, fork.their_position())
        and gives_menu(at_fork, fork.ours, old @menu)
        and gives_menu(at_fork, fork.theirs, their_menu)
        and (fork.ours.size == 0
          or fork.shared != history.beginning
            and fork.their_position().term > old @position.term
            and not needs_choice(fork.theirs, fork.ours)) {
      succeeds and every name: Text { @menu.dish(name) == their_menu.dish(name) }
    }
  }

  // Each objection is given in just one situation, and changes nothing.
  spec has_own = fork.ours.size > 0
  spec has_diverged = has_own and fork.shared != history.beginning
  spec our_term = old @position.term
  spec their_term = fork.their_position().term
  spec is_undecided = their_term < our_term and needs_choice(fork.ours, fork.theirs)
    or their_term > our_term and needs_choice(fork.theirs, fork.ours)
  claim if lead(fork.shared, fork.ours, old @position) {
    (fails Objection.unrelated) == (has_own and fork.shared == history.beginning)
      and (fails Objection.superseded)
        == (has_diverged and their_term < our_term and not is_undecided)
      and (fails Objection.behind)
        == (has_diverged and their_term == our_term and fork.theirs.size == 0)
      and (fails Objection.tied)
        == (has_diverged and their_term == our_term and fork.theirs.size > 0)
      and (fails Objection.undecided) == (has_diverged and is_undecided)
  }

  claim if fails Objection(_) { identical(self, old self) }

  claim if succeeds {
    @role is :replica and lead(fork.shared, fork.theirs, @position)
  }

  // Only a later term can have anything undone, and every change that's undone is set aside.
  claim if succeeds and fork.ours.size > 0 { @position.term > old @position.term }
  claim every entry in fork.ours {
    if succeeds and entry.event is :changed(_) {
      @has_set_aside(entry) or has_change(fork.theirs, entry)
    }
  }

  // Nothing else is set aside, and nothing twice. Just the changes that arrive are closed.
  claim if succeeds { @accounts_for(old self, fork.ours, fork.theirs) }
  claim if succeeds {
    every change in @stranded { not has_change(fork.theirs, change.entry) }
  }

  // A copy never forgets a promotion, whatever the other's term, unless the manager chose that.
  claim if succeeds { has_consent(fork.ours, fork.theirs) }

  // If a warning has gone, either the new history took it off, or it's there for the manager to
  // read, or the change that added it was closed.
  claim every name: Text, allergen: Text {
    if succeeds
        and (old self).has_exact_warning(name, allergen)
        and not @has_exact_warning(name, allergen) {
      (any entry in fork.theirs { drops_warning(entry, name, allergen) })
        or any entry in fork.ours {
          adds_warning(entry, name, allergen)
            and (@has_set_aside(entry) or has_change(fork.theirs, entry))
        }
    }
  }

  // Someone who reads only this copy's menu isn't left unwarned by a change that's set aside. The
  // original of a recovery may spell the dish another way.
  claim every entry in fork.ours, name: Text, allergen: Text {
    if succeeds and adds_warning(entry, name, allergen) and not has_change(fork.theirs, entry) {
      entry.original_entry().event is :changed(original)
        and names.key(original.name) == names.key(name)
        and (@has_matching_warning(original.name, allergen) or any warning in @missing_warnings() {
          warning.dish == original.name and warning.allergen == allergen
        })
    }
  }

  if objection_to(fork) is some(objection) { fail objection }
  kept = @stranded.size
  @set_aside(fork.ours)
  set_aside = copy @stranded[kept..]
  @rewind(fork.ours)
  if @position != fork.shared { fail Misfit { number: @position.number } }
  @advance(fork.theirs)
  @role = :replica
  closed = @close(fork.theirs)
  prove every entry in fork.ours, name: Text, allergen: Text {
    if adds_warning(entry, name, allergen) and not has_change(fork.theirs, entry) {
      entry.original_entry().event is :changed(original) and any stranded in @stranded {
        stranded.entry == entry.original_entry()
          and adds_warning(stranded.entry, original.name, allergen)
      }
    }
  }

  Reconciled { set_aside, closed }
}

fn objection_to(fork: Fork) -> Objection? {
  ours = try fork.ours.last()
  theirs = fork.theirs.last()?.position else fork.shared
  if fork.shared == history.beginning { return :unrelated }

  // Choosing a copy puts it in the later term, but being there doesn't show that it was chosen.
  if theirs.term < ours.position.term {
    return if needs_choice(fork.ours, fork.theirs) { :undecided } else { :superseded }
  }

  if theirs.term > ours.position.term {
    return if needs_choice(fork.theirs, fork.ours) { :undecided } else { none }
  }

  if fork.theirs.is_empty() { :behind } else { :tied }
}

// Undoes the entries, newest first.
fn State.rewind(edit self, entries: [Entry]) {
  claim if succeeds and entries.last() is some(last) { last.position == old @position }
  claim every position: Position, start: Menu {
    if lead(position, entries, old @position) and gives_menu(start, entries, old @menu) {
      succeeds and @position == position
    }
  }

  claim every name: Text, start: Dish? {
    if succeeds and gives(start, entries, name, (old self).menu.dish(name)) {
      @menu.dish(name) == start
    }
  }

  claim every name: Text, allergen: Text {
    if succeeds
        and (old self).has_exact_warning(name, allergen)
        and not @has_exact_warning(name, allergen) {
      any entry in entries { adds_warning(entry, name, allergen) }
    }
  }

  for at, entry in reverse entries {
    invariant if at == entries.size {
      @position == old @position
    } else {
      entries[entries.size - 1].position == old @position and @position == entries[at].follows
    }

    invariant every name: Text, start: Dish? {
      if gives(start, entries, name, (old self).menu.dish(name)) {
        gives(start, entries[..at], name, @menu.dish(name))
      }
    }

    misfit = Misfit { number: entry.position.number }
    if entry.position != @position { fail misfit }
    if entry.event is :changed(change) and not @menu.undo(change) { fail misfit }
    @position = entry.follows
  }
}

// Applies the entries, oldest first.
fn State.advance(edit self, entries: [Entry]) {
  claim if succeeds { lead(old @position, entries, @position) }
  claim if succeeds { gives_menu(old @menu, entries, @menu) }
  claim every position: Position, end: Menu {
    if lead(old @position, entries, position) and gives_menu(old @menu, entries, end) { succeeds }
  }

  claim every name: Text, allergen: Text {
    if succeeds
        and (old self).has_exact_warning(name, allergen)
        and not @has_exact_warning(name, allergen) {
      any entry in entries { drops_warning(entry, name, allergen) }
    }
  }

  for at, entry in entries {
    invariant lead(old @position, entries[..at], @position)
    invariant gives_menu(old @menu, entries[..at], @menu)

    prove every end: Menu {
      if gives_menu(old @menu, entries, end) and entry.event is :changed(change) {
        @menu.dish(change.name) == change.before
      }
    }

    @apply(entry)
  }
}
