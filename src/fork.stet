// Finds where two copies' histories part, and what it takes to choose between them.
import ./history { Entry, Fork, Position, lead, needs_choice }
import ./store { Snapshot }

// Walks both logs back until they meet, so it reads only the entries in which they differ.
pub fn find(our_copy: Snapshot, their_copy: Snapshot) -> Fork {
  // Each list leads from the shared position to its copy's, so the fork isn't too late.
  claim if succeeds { lead(result.shared, result.ours, our_copy.state().position) }
  claim if succeeds {
    lead(result.shared, result.theirs, their_copy.state().position)
  }

  // Going back never reaches a later term.
  claim if succeeds { result.shared.term <= our_copy.state().position.term }

  // No entry is in both, so it isn't too early.
  claim if succeeds {
    every our in result.ours, their in result.theirs { our.position != their.position }
  }

  var our_log = our_copy.cursor(), their_log = their_copy.cursor()
  var ours = List<Entry>(), theirs = List<Entry>()
  while our_log.position != their_log.position {
    // Both walks keep what they've passed. The one that's ahead moves, so neither passes the fork.
    invariant lead_back(our_copy.state().position, ours, our_log.position)
    invariant lead_back(their_copy.state().position, theirs, their_log.position)
    invariant are_past(ours, their_log.position) and are_past(theirs, our_log.position)

    if our_log.position.number >= their_log.position.number {
      ours.push(our_log.step_back() else panic("both logs have the same beginning"))
    } else {
      theirs.push(their_log.step_back() else panic("a log that's ahead has an entry"))
    }
  }

  ours.reverse()
  theirs.reverse()
  Fork { shared: our_log.position, ours, theirs }
}

// What a promotion needs to know of the copy that it's made over. The defaults are for no copy.
pub data Loser {
  term: Size = 0,
  promotions: List<Position> = [],
  needs_choice: Bool = false,  // A later term alone wouldn't let the winner ship to it.
}

pub fn read_loser(our_copy: Snapshot, their_copy: Snapshot) -> Loser {
  term = their_copy.state().position.term
  parting = find(our_copy, their_copy) catch store.Damaged(_) {
    // Under --anyway, damage to our log may hide the fork, so any of their promotions may be one
    // that we lack. Damage to their log is met again here, and reported.
    theirs = their_copy.entries()
    ours = our_copy.entries_since_damage()
    return Loser {
      term,
      promotions: promotions_in(theirs),
      needs_choice: needs_choice(ours, theirs),
    }
  }

  Loser {
    term,
    promotions: promotions_in(parting.theirs),
    needs_choice: parting.shared != history.beginning
      and needs_choice(parting.ours, parting.theirs),
  }
}

fn promotions_in(entries: [Entry]) -> List<Position> {
  entries.filter(entry => entry.event is :promoted).map(entry => entry.position)
}

// Like `lead`, for entries that are newest first.
spec fn lead_back(from: Position, entries: [Entry], to: Position) -> Bool {
  (if entries.size == 0 {
    from == to
  } else {
    entries[0].position == from and entries[entries.size - 1].follows == to
  })
    and (every i in 1..entries.size { entries[i - 1].follows == entries[i].position })
    and (every i in 0..entries.size { entries[i].position.number == from.number - i })
    and (every entry in entries { entry.position.term >= entry.follows.term })
    and to.number == from.number - entries.size
}

// Whether a walk back from this position can never meet one of the entries.
spec fn are_past(entries: [Entry], position: Position) -> Bool {
  every entry in entries {
    entry.position.number >= position.number and entry.position != position
  }
}
