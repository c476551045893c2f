// Folders that are moved, remade or relinked while a command is writing to them.
import file_details
import io
import sim
import tasks
import server/scenarios { CommandResult, run_command }
import ./scene { copy_folder, files_of, ok, run_all, untimed, with_machine }

with scenarios

// Pauses the command before one of its file operations. Returns none if it doesn't make so many.
fn interrupted(
  command: Str,
  operation: Int,
  meanwhile: concurrent fn() fails io.Error,
) -> CommandResult? {
  (outcome, paused) = sim.pause_at_file_operation(
    operation,
    1m,
    () => run_command(command),
    _ => meanwhile() catch e { panic("{e}") },
  )

  paused.map(_ => outcome)
}

test "a promoted copy that's moved into place during a shipment keeps its warning" {
  with_machine(() => {
    run_all(["init office", "add office Satay 5", "ship office till", "ship office spare"])
    run_all(["price office Satay 6", "promote spare", "warn spare Satay peanut"])
    promoted = files_of("spare")
    _ = interrupted("ship office till", each(1..=80), () => {
      io.rename("till", "old")
      io.rename("spare", "till")
    }) else return

    expect ok("menu till") == "primary at position 4, term 2\nSatay  5.00  contains peanut\n"
    expect files_of("till") == promoted
  })
}

// DIR is the folder that the command writes to. It starts as a copy of `like`, or else empty.
table Write      | like: Str | command: Str {
  init           | ""        | "init DIR"
  edit_dish      | "bar"     | "warn DIR Satay soy"
  first_shipment | ""        | "ship bar DIR"
  later_shipment | "till"    | "ship bar DIR"
  rejoin         | "office"  | "ship bar DIR"
  promote        | "till"    | "promote DIR"
  recover        | "bar"     | "recover till DIR"
  dismiss        | "till"    | "dismiss DIR 1 --anyway"
}

fn Write.on(self, folder: Str) -> Text { @command.replace("DIR", folder) }

fn Write.prepare(self, folder: Str) {
  if @like.is_empty() { io.make_folders("./{folder}") } else { copy_folder(@like, folder) }
}

// bar has taken over from office, whose warning till has set aside. spare was promoted after that.
fn with_copies(story: fn() fails io.Error) {
  with_machine(() => {
    run_all(["init office", "add office Satay 5", "ship office bar", "warn office Satay egg"])
    run_all(["ship office till", "promote bar", "ship bar till", "add bar Soup 4"])
    run_all(["ship bar spare", "promote spare", "warn spare Satay peanut"])
    story() catch e { panic("{e}") }
  })
}

// All that a manager can read in a folder. Reading the log also finds any damage.
fn contents(folder: Str) -> List<Text> {
  ["menu", "log"].flat_map(command => {
    outcome = run_command("{command} {folder}")
    expect outcome.exit_code != 3
    untimed(outcome.stdout)
  })
}

type Swap = moved | remade | relinked

// Puts a copy of spare at `dir`. The folder that was there ends up at `old_dir`, unless it's
// remade.
fn Swap.make(self, dir: Str, old_dir: Str) {
  match self {
    :moved => {
      copy_folder("spare", "new")
      io.rename("./{dir}", "./{old_dir}")
      io.rename("new", "./{dir}")
    }
    :remade => {
      io.remove_tree("./{dir}")
      copy_folder("spare", dir)
    }
    :relinked => {
      copy_folder("spare", "{dir}-new")
      io.remove("./{dir}")
      make_link(dir, "{dir}-new")
    }
  }
}

fn make_link(name: Str, target: Str) {
  file_details.make_symlink_below(io.Folder.open_to_edit("."), name, target)
}

test "whenever its folder is swapped, a command changes only the copy that it read" {
  set_time_limit(120s)
  (write, swap) = (each(Write.all), each(Swap.all))
  with_copies(() => {
    // What the command does to each of the two copies, if it's left alone.
    write.prepare("first")
    copy_folder("spare", "second")
    (first_before, second_before) = (contents("first"), contents("second"))
    _ = ok(write.on("first"))
    second_exit_code = run_command(write.on("second")).exit_code
    (first_after, second_after) = (contents("first"), contents("second"))

    for operation in 1..1000 {
      (dir, old_dir) = ("dir{operation}", "old{operation}")
      write.prepare(if swap is :relinked { old_dir } else { dir })
      if swap is :relinked { make_link(dir, old_dir) }
      outcome = interrupted(write.on(dir), operation, () => swap.make(dir, old_dir)) else {
        expect operation > 10 and contents(dir) == first_after
        return
      }

      // It acted on the first copy, or on the second, or it gave up and left the second alone.
      first = if swap is :remade { none } else { some(contents(old_dir)) }
      (second, exit_code) = (contents(dir), outcome.exit_code)
      is_first_kept = first is none or first == first_before
      is_first_done = first is none or first == first_after
      expect exit_code == 0 and is_first_done and second == second_before
        or exit_code == second_exit_code and is_first_kept and second == second_after
        or exit_code == 3 and (is_first_kept or is_first_done) and second == second_before
    }

    panic("the command never ended")
  })
}

test "a command says so if its folder is swapped while it waits its turn" {
  swap = each(Swap.moved, Swap.remade)
  with_copies(() => {
    var lock: io.Lock? = io.lock("bar/")
    (_, outcome) = tasks.all(
      () => {
        _ = tasks.sleep(1s)
        swap.make("bar", "old")
        _ = lock.take()
      },
      () => run_command("warn bar Satay soy"),
    )

    stderr = "menulog: bar was moved or replaced while the command ran, so nothing was changed\n"
    expect outcome == CommandResult { exit_code: 3, stderr }
      and files_of("bar") == files_of("spare")
  })
}

test "a linked folder is written to, and so are files that are linked within it" {
  write = each(Write.all)
  with_copies(() => {
    for folder in ["plain", "real"] { write.prepare(folder) }
    make_link("link", "real")
    if not write.like.is_empty() {
      io.make_folders("real/data")
      for file in ["log", "checkpoint"] {
        io.rename("real/{file}", "real/data/{file}")
        make_link("real/{file}", "data/{file}")
      }
    }

    run_all([write.on("plain"), write.on("link")])
    expect contents("real") == contents("plain")
    if not write.like.is_empty() { expect contents("real/data") == contents("plain") }
  })
}
