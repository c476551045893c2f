// What each command does. Each returns the text to print, once its work is safely on disk.
import ./history { Stamp }
import ./menu { Edit }
import ./report
import ./state { NotPrimary }
import ./store

// The command was understood, but it would break a rule, so nothing was changed.
pub data Refused { reason: Text }

fn new_stamp() -> Stamp {
  Stamp { id: Random.below(Int.max_value()), time: Clock.now() }
}

pub fn init(folder: Path) -> Text {
  writer = store.open_or_create(folder)
  var state = copy writer.snapshot.state()
  if not state.is_empty() { fail Refused { reason: "{folder} already has a menu" } }

  entry = state.promote(new_stamp())
  writer.commit(state, [entry])
  report.committed(entry)
}

pub fn edit_dish(folder: Path, name: Str, request: Edit) -> Text {
  writer = store.open_to_write(folder)
  var state = copy writer.snapshot.state()
  made = state.edit_dish(name, request, new_stamp()) catch e {
    reason = match e {
      NotPrimary(_) => "{folder} is a replica, and only a primary takes edits"
      menu.Refusal(:no_such_dish) => "{name} isn't on the menu"
      menu.Refusal(:dish_exists) => "{name} is already on the menu"
      menu.Refusal(:no_such_warning) => "{name} has no such warning"
      else => panic("an entry fits the state that it was made from")
    }

    fail Refused { reason }
  }

  entry = made else return "{name} is already that way\n"
  writer.commit(state, [entry])
  report.committed(entry)
}

pub fn show_menu(folder: Path) -> Text { report.menu_text(store.open(folder).state()) }

pub fn show_log(folder: Path) -> Text {
  var text = ""
  for entry in store.open(folder).entries() { text.add(report.log_line(entry)) }
  text
}
