// What each command does. Each returns the text to print, once its work is safely on disk.
import ./fork
import ./free
import ./history { Stamp }
import ./menu { Edit }
import ./recovery
import ./report
import ./state { Misfit, NotPrimary, Objection, State }
import ./store

// The command was understood, but it would break a rule, so nothing was changed.
pub data Refused { reason: Text }

// The check before a promotion found this damage, so nothing was changed.
pub data Unfit { damage: Text }

const how_to_choose = "Choose one with `promote WINNER --over LOSER`, and ship from the winner"
const how_to_join = "First `ship` from the current primary, to set aside what it doesn't have"

const how_to_dismiss = "Recover it and ship it here, or use --anyway to drop it regardless"

fn new_stamp() -> Stamp {
  Stamp { id: Random.below(Int.max_value()), time: Clock.now() }
}

fn not_primary(folder: Path) -> Text { "{folder} is a replica, and only a primary takes edits" }

pub fn init(folder: Path) -> Text {
  writer = store.open_or_create(folder)
  var state = copy writer.snapshot.state()
  if not state.is_empty() { fail Refused { reason: "{folder} already has a menu" } }

  entry = state.promote(new_stamp())
  writer.commit(state, [entry])
  report.committed(entry)
}

pub fn edit_dish(folder: Path, name: Str, request: Edit) -> Text {
  claim before store.Writer.commit(to, _, _, _) { to.snapshot.state().role is :primary }

  writer = store.open_to_write(folder)
  var state = copy writer.snapshot.state()
  made = state.edit_dish(name, request, new_stamp()) catch e {
    reason = match e {
      NotPrimary(_) => not_primary(folder)
      menu.Refusal(:no_such_dish) => "{name} isn't on the menu"
      menu.Refusal(:dish_exists) => "{name} is already on the menu"
      menu.Refusal(:no_such_warning) => "{name} has no such warning"
      else => panic("an entry fits the state that it was made from")
    }

    fail Refused { reason }
  }

  entry = made else return "{name} is already that way\n"
  writer.commit(state, [entry])
  report.committed(entry)
}

pub fn ship(from: Path, to: Path) -> Text {
  // The target becomes a replica at the very position that the source was read at.
  claim before store.Writer.commit(_, saved, _, _) {
    last store.open_to_ship(from) returned shipped
      and saved.position == shipped.state().position
      and saved.role is :replica
  }

  _ = store.open(from)  // A mistyped source shouldn't leave a new folder behind.
  writer = store.open_or_create(to)

  // The source is read under the target's lock, so another run can't ship something newer first.
  source = store.open_to_ship(from)
  var state = copy writer.snapshot.state()
  if state.position == source.state().position {
    return "{to} is already at {report.position_text(state.position)}\n"
  }

  parting = fork.find(writer.snapshot, source)
  reconciled = state.follow(parting) catch Objection(objection) {
    reason = match objection {
      :unrelated => "{from} and {to} are different menus, with no history in common"
      :superseded => "{from} is in an earlier term than {to}. Ship the current primary to {from}"
      :tied => "{from} and {to} have different histories in the same term. {how_to_choose}"
      :undecided => "{from} and {to} each have a promotion that the other lacks. {how_to_choose}"
      :behind => "{from} is behind {to}, so it has nothing to ship there"
    }

    fail Refused { reason }
  }

  // A source with nothing new would be behind, and so would have been refused.
  prove parting.theirs.size > 0
  text = report.shipped("{to}", parting, reconciled, state.position)
  writer.commit(state, parting.theirs, undone: parting.ours)
  text
}

fn open_if_healthy(folder: Path) -> store.Writer {
  {
    writer = store.open_to_write(folder)
    check_history(folder, writer.snapshot)
    writer
  } catch e {
    match e {
      store.Damaged(damage) => fail Unfit { damage: damage.message() }
      Misfit(misfit) => fail Unfit { damage: misfit.message() }
      else => fail e
    }
  }
}

pub fn promote(folder: Path, over: Path?, anyway: Bool) -> Text {
  // Unless the manager says --anyway, only a copy that passes the check is promoted, or is said to
  // be a primary already.
  claim before store.Writer.commit(to, _, _, _) {
    anyway
      or last check_history(_, checked) returned _
        and identical(checked.state(), to.snapshot.state())
  }

  claim if succeeds and not anyway { check_history returned _ }

  writer = if anyway { store.open_to_write(folder) } else { open_if_healthy(folder) }
  var state = copy writer.snapshot.state()
  loser = if over is some(other) {
    fork.read_loser(writer.snapshot, store.open(other))
  } else {
    fork.Loser {}
  }

  if state.role is :primary and state.position.term > loser.term and not loser.needs_choice {
    return "{folder} is already a primary, at {report.position_text(state.position)}\n"
  }

  entry = state.promote(new_stamp(), loser.term, loser.promotions)
  writer.commit(state, [entry])
  report.committed(entry)
}

pub fn recover(from: Path, primary: Path, approved: [Size]) -> Text {
  claim before store.Writer.commit(to, _, _, _) { to.snapshot.state().role is :primary }

  // It's the source's changes that are recovered, and the manager's approvals that count.
  claim before store.Writer.commit(_, _, entries, _) {
    last store.open(from) returned source
      and recovery.are_safe(entries, source.state().stranded, approved)
  }

  // The source is read under the primary's lock, so it can't get ahead by a shipment from there.
  writer = store.open_to_write(primary)
  source = store.open(from)
  var state = copy writer.snapshot.state()
  if state.role is not :primary { fail Refused { reason: not_primary(primary) } }
  for number in approved {
    if not source.state().has_given(number) { fail no_such_stranded(from, number) }
  }

  if not fork.find(source, writer.snapshot).ours.is_empty() {
    fail Refused { reason: "{from} has entries that {primary} lacks. {how_to_join}" }
  }

  // Only a later term undoes a change, and the primary is in the source's term or a later one. So a
  // recovery is always in a later term than its original, and older entries needn't be read.
  changes = source.state().stranded
  oldest = changes.map(change => change.entry.origin()).min_by(origin => origin.order())
  recent = writer.snapshot.entries_from(oldest else state.position)

  stamps = changes.map(_ => new_stamp())
  done = recovery.recover_all(edit state, recent, changes, approved, stamps)
  text = report.recovery_text(done)
  if not done.entries.is_empty() { writer.commit(state, done.entries) }
  text
}

fn no_such_stranded(folder: Path, number: Size) -> Refused {
  Refused { reason: "{folder} has no stranded change #{number}" }
}

pub fn dismiss(folder: Path, numbers: [Size], anyway: Bool) -> Text {
  // The changes that the manager names go, and all the others stay.
  claim before store.Writer.commit_in_place(to, saved) {
    every change in to.snapshot.state().stranded {
      saved.stranded.has(change) == not numbers.has(change.number)
    }
  }

  // Unless the manager says --anyway, no "may contain" goes with them.
  claim before store.Writer.commit_in_place(to, _) {
    anyway
      or every warning in to.snapshot.state().missing_warnings() { not numbers.has(warning.number) }
  }

  writer = store.open_to_write(folder)
  var state = copy writer.snapshot.state()
  for at, number in numbers {
    invariant every change in writer.snapshot.state().stranded {
      state.stranded.has(change) == not numbers[..at].has(change.number)
    }

    state.dismiss(number) catch _ { fail no_such_stranded(folder, number) }
  }

  if not anyway {
    shown = writer.snapshot.state().missing_warnings()
    if shown.first_where(warning => numbers.has(warning.number)) is some(warning) {
      reason = "#{warning.number} still shows that {warning.dish} may contain {warning.allergen}"
      fail Refused { reason: "{reason}. {how_to_dismiss}" }
    }
  }

  text = "{report.stranded_count(state.stranded.size)} left\n"
  writer.commit_in_place(state)
  text
}

pub fn show_menu(folder: Path) -> Text { report.menu_text(store.open(folder).state()) }

pub fn show_free(folder: Path, allergens: [Text]) -> Text {
  claim never uses files except [files.read]

  snapshot = store.open(folder)
  report.free_text(snapshot.state(), free.answer(snapshot.state(), allergens))
}

pub fn show_stranded(folder: Path) -> Text { report.stranded_text(store.open(folder).state()) }

pub fn show_log(folder: Path) -> Text {
  var text = ""
  for entry in store.open(folder).entries() { text.add(report.log_line(entry)) }
  text
}

// Most commands read only the part of the log that they need. This replays all of it.
fn check_history(folder: Path, snapshot: store.Snapshot) {
  var replayed = State.new()
  for entry in snapshot.entries() { replayed.apply(entry) }
  if replayed.menu != snapshot.state().menu {
    fail store.Damaged {
      folder_name: "{folder}",
      detail: "its menu isn't the one that its log gives",
    }
  }
}

pub fn check(folder: Path) -> Text {
  snapshot = store.open(folder)
  check_history(folder, snapshot)
  "the menu matches the log at {report.position_text(snapshot.state().position)}\n"
}
