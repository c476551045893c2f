// Reads the command line, runs the command, and turns its outcome into output and an exit code.
import cli
import io
import system
import unicode
import ./commands
import ./menu { Price }
import ./names
import ./state
import ./store

// A copy changes only by a commit, so what the two kinds of commit require holds for every command.
claim never uses files except [
  files.read,
  io.sync,
  io.make_folders,
  io.Folder.open_to_edit,
  io.Folder.lock,
  io.Folder.sync,
  store.Writer.commit,
  store.Writer.commit_in_place,
]

type Name = Text where is_name(it), "can't be blank or have control characters"

// An older copy may list an invisible name, so the commands that take one off still accept it.
type NewName = Name where not names.key(it).is_empty(), "can't be blank"

// A menu puts commas between warnings, so one that had its own would read as two. An older copy may
// have such a warning, so `unwarn` still accepts it.
type NewAllergen = NewName
  where not it.contains(","), "can't have a comma. Give each allergen separately, with no comma"

type NewAllergens = List<NewAllergen> where it.size > 0
type Numbers = List<Size> where it.size > 0

fn is_name(text: Str) -> Bool {
  not unicode.trim(text).is_empty() and not text.char_list().any(c => c.is_unsafe_to_print())
}

// Keeps a restaurant's menu and allergen warnings, and ships their log to its terminals.
type Command =
  | init(dir: cli.File)  // start a new menu, with DIR as its primary
  | add(dir: cli.File, dish: NewName, price: Price, allergens: List<NewAllergen>)  // add a dish
  | price(dir: cli.File, dish: Name, price: Price)  // change a dish's price
  | warn(dir: cli.File, dish: Name, allergens: NewAllergens)  // add allergen warnings to a dish
  | unwarn(dir: cli.File, dish: Name, allergen: Name)  // take a warning off a dish
  | remove(dir: cli.File, dish: Name)  // take a dish off the menu
  | ship(from: cli.File, to: cli.File)  // bring TO up to date with FROM, creating it if need be
  | promote(dir: cli.File, Promotion)  // make a replica the primary
  | menu(dir: cli.File)  // print a copy's role, position and menu
  | free(dir: cli.File, allergens: NewAllergens)  // list the dishes free of these allergens
  | log(dir: cli.File)  // print a copy's history
  | stranded(dir: cli.File)  // print the changes that a copy undid and set aside
  | recover(from: cli.File, primary: cli.File, Approvals)  // redo FROM's stranded changes
  | dismiss(dir: cli.File, numbers: Numbers, Dismissal)  // drop stranded changes you've dealt with
  | check(dir: cli.File)  // replay a copy's whole log, and compare that with its menu

data Promotion {
  over: cli.File?,  // choose DIR over this copy, if it was promoted without DIR's knowing
  anyway: Bool,     // don't check DIR for damage first, as no healthy copy is left
}

data Approvals {
  numbers: List<Size>,  // let this change replace a newer price, or take off a warning or a dish
}

data Dismissal {
  anyway: Bool,  // drop a change even if it still shows as "may contain"
}

Command is cli.Cli
Approvals is cli.Cli { numbers as "--approve NUMBER" }
Dismissal is cli.Cli
Promotion is cli.Cli { over as "--over OTHER" }

fn allergen_of(typed: Str) -> Text { unicode.lower(unicode.trim(typed)) }

fn allergens_of(typed: [NewAllergen]) -> List<Text> { typed.map(name => allergen_of(name)) }

fn edit_dish(dir: cli.File, dish: Str, request: menu.Edit) -> Text {
  commands.edit_dish(dir.path(), unicode.trim(dish), request)
}

fn run(command: Command) -> Text {
  // A command is one commit at most, and doesn't report success if that failed.
  claim store.Writer.commit.calls.size + store.Writer.commit_in_place.calls.size <= 1
  claim if succeeds {
    store.Writer.commit never failed and store.Writer.commit_in_place never failed
  }

  // Only `dismiss` can save a stranded list that has lost a change which the history lacks.
  claim if command is not :dismiss(_, _, _) { store.Writer.commit_in_place never called }

  // Asking what's free of an allergen changes nothing.
  claim if command is :free(_, _) { store.Writer.commit never called }

  match command {
    :init(dir) => commands.init(dir.path())
    :add(dir, dish, price, allergens) => edit_dish(dir, dish, :add(price, allergens_of(allergens)))
    :price(dir, dish, price) => edit_dish(dir, dish, :reprice(price))
    :warn(dir, dish, allergens) => edit_dish(dir, dish, :warn(allergens_of(allergens)))
    :unwarn(dir, dish, allergen) => edit_dish(dir, dish, :unwarn(allergen_of(allergen)))
    :remove(dir, dish) => edit_dish(dir, dish, :remove)
    :ship(from, to) => commands.ship(from.path(), to.path())
    :promote(dir, promotion) =>
      commands.promote(dir.path(), promotion.over?.path(), promotion.anyway)
    :menu(dir) => commands.show_menu(dir.path())
    :free(dir, allergens) => commands.show_free(dir.path(), allergens_of(allergens))
    :stranded(dir) => commands.show_stranded(dir.path())
    :recover(from, primary, approvals) =>
      commands.recover(from.path(), primary.path(), approvals.numbers)
    :dismiss(dir, numbers, dismissal) => commands.dismiss(dir.path(), numbers, dismissal.anyway)
    :check(dir) => commands.check(dir.path())
    :log(dir) => commands.show_log(dir.path())
  }
}

const refused: u8 = 1
const storage_failed: u8 = 3

const last_resort = "Promote a healthy copy. If none is left, --anyway skips the check, "
  + "though the checkpoint and the log's last entry have to be intact"

fn report_error(exit_code: u8, message: Str) -> u8 {
  io.report(exit_code, "menulog: {system.unquoted_line(message)}")
}

pub fn main() -> u8 {
  command = cli.read<Command>("menulog") catch e { return cli.report(e) }
  output = run(command) catch e {
    return match e {
      commands.Refused(refusal) => report_error(refused, refusal.reason)
      store.NoCopy(missing) => report_error(refused, "{missing.folder_name} has no menu")
      store.Damaged(damage) => report_error(storage_failed, damage.message())
      store.Replaced(replaced) => report_error(storage_failed, replaced.message())
      state.Misfit(misfit) => report_error(storage_failed, misfit.message())
      commands.Unfit(unfit) => report_error(storage_failed, "{unfit.damage}. {last_resort}")
      io.Error(failure) => report_error(storage_failed, failure.unquoted())
    }
  }

  io.write_stdout(output) catch e {
    return report_error(storage_failed, "the command was done, but its output was lost: {e}")
  }

  0
}
