// Folders that are moved, remade or relinked while a command is writing to them.
import io
import sim
import server/scenarios { CommandResult, run_command }
import ./main
import ./scene { files_of, ok, run_all }

with scenarios

// Pauses the command before one of its file operations. Returns none if it doesn't make so many.
fn interrupted(
  command: Str,
  operation: Int,
  meanwhile: concurrent fn() fails io.Error,
) -> CommandResult? {
  (outcome, paused) = sim.pause_at_file_operation(
    operation,
    1m,
    () => run_command(command),
    _ => meanwhile() catch e { panic("{e}") },
  )

  paused.map(_ => outcome)
}

test "a promoted copy that's moved into place during a shipment keeps its warning" {
  scenarios.run(main.main, autostart: false, () => {
    run_all(["init office", "add office Satay 5", "ship office till", "ship office spare"])
    run_all(["price office Satay 6", "promote spare", "warn spare Satay peanut"])
    promoted = files_of("spare")
    _ = interrupted("ship office till", each(1..=80), () => {
      io.rename("till", "old")
      io.rename("spare", "till")
    }) else return

    expect ok("menu till") == "primary at position 4, term 2\nSatay  5.00  contains peanut\n"
    expect files_of("till") == promoted
  })
}
