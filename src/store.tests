import system { FakeDisk }
import ./history { Stamp }

with Fs, Disk, FileInfo, FileControl = FakeDisk.new()

const stamp = Stamp { id: 7, time: Moment.epoch() }

fn start_copy() {
  writer = open_or_create("a")
  var state = copy writer.snapshot.state()
  entry = state.promote(stamp)
  writer.commit(state, [entry])
}

fn add_dish(name: Str) {
  writer = open_to_write("a")
  var state = copy writer.snapshot.state()
  entry = state.edit_dish(name, :add(5, ["peanut"]), stamp) else panic("the dish is new")
  writer.commit(state, [entry])
}

fn numbers() -> List<Int> { open("a").entries().map(entry => Int(entry.position.number)) }

test "a copy reopens with what was committed" {
  expect open("a") fails NoCopy { .. }
  expect open_to_write("a") fails NoCopy { .. }
  start_copy()
  add_dish("Satay")
  expect open("a").state().menu.dishes.keys() == ["Satay"]
  expect numbers() == [1, 2]
}

test "a snapshot isn't moved by later commits" {
  start_copy()
  snapshot = open("a")
  add_dish("Satay")
  expect snapshot.entries().size == 1
}

test "what an unfinished commit left in the log is ignored, and then cut off" {
  start_copy()
  checkpoint = io.read("a/checkpoint")
  add_dish("Never committed")
  io.save("a/checkpoint", checkpoint)
  expect numbers() == [1]

  add_dish("Soup")
  expect numbers() == [1, 2]
  expect not io.read("a/log").contains("Never committed")
}

test "a log with no checkpoint is left alone" {
  start_copy()
  io.remove("a/checkpoint")
  expect open_or_create("a") fails Damaged { .. }
}

test "a log that doesn't reach its checkpoint is damaged" {
  start_copy()
  add_dish("Satay")
  log = io.read("a/log")
  if each(true, false) { io.save("a/log", log[..log.size - 1]) } else { io.remove("a/log") }
  expect open("a") fails Damaged { .. }
}

test "files that are put into the folder after it was read aren't overwritten" {
  start_copy()
  writer = open_to_write("a")
  var state = copy writer.snapshot.state()
  for name in ["checkpoint", "log"] { io.save("a/{name}", "another copy's {name}") }

  if each(true, false) {
    entry = state.promote(stamp)
    expect writer.commit(state, [entry]) fails Replaced { .. }
  } else {
    expect writer.commit_in_place(state) fails Replaced { .. }
  }

  for name in ["checkpoint", "log"] { expect io.read_text("a/{name}") == "another copy's {name}" }
}
