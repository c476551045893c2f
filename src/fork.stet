// Finds where two copies' histories part.
import ./history { Entry, Fork }
import ./store { Snapshot }

// Walks both logs back until they meet, so it reads only the entries in which they differ.
pub fn find(our_copy: Snapshot, their_copy: Snapshot) -> Fork {
  var our_log = our_copy.cursor(), their_log = their_copy.cursor()
  var ours = List<Entry>(), theirs = List<Entry>()
  while our_log.position != their_log.position {
    if our_log.position.number >= their_log.position.number {
      ours.push(our_log.step_back() else panic("both logs have the same beginning"))
    } else {
      theirs.push(their_log.step_back() else panic("a log that's ahead has an entry"))
    }
  }

  ours.reverse()
  theirs.reverse()
  Fork { shared: our_log.position, ours, theirs }
}
