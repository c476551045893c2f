// One copy's files. Its folder has two:
// - `log` has a line for each entry, with a link to the line of the entry that it follows.
// - `checkpoint` has the copy's state, and a link to the entry at its position.
//
// A commit adds to the log, syncs it, and then replaces the checkpoint. That replacement is the one
// moment at which anything changes, so the menu and its position can't disagree. Bytes past the
// checkpoint's entry belong to a commit that never finished, and the next commit cuts them off.
// Bytes before that point are never touched again, so a reader needs no lock.
//
// A commit writes only through an `open_folder`, since a `path` may come to lead to another copy.
// A `folder_name` is only for messages.
import file_details
import io
import json { Json }
import ./history { Entry, Position, has_consent, keeps_menu_true, lead }
import ./seal
import ./state { State }

// Where a line is in the log.
data Link { at: Size, size: Size }

data Line { entry: Entry, previous: Link? }
data Checkpoint { state: State, last: Link? }

Line is Json { is_saved = true }
Checkpoint is Json { is_saved = true }

pub data NoCopy { folder_name: Text }
pub data Damaged { folder_name: Text, detail: Text }
pub data Replaced { folder_name: Text }

pub fn Damaged.message(self) -> Text { "{@folder_name} is damaged: {@detail}" }

pub fn Replaced.message(self) -> Text {
  "{@folder_name} was moved or replaced while the command ran, so nothing was changed"
}

fn Checkpoint.log_size(self) -> Size {
  if @last is some(link) { link.at + link.size } else { 0 }
}

// Reads a log backward from its checkpoint.
pub type Cursor { folder_name: Text, log: io.File?, link: Link?, pub readonly position: Position }

fn Cursor.damaged(self) -> Damaged {
  Damaged { folder_name: @folder_name, detail: "entry {@position.number} of its log can't be read" }
}

// Returns the entry at the cursor and moves to the one before it, or none at the beginning.
pub fn Cursor.step_back(edit self) -> Entry? {
  claim if succeeds and result is some(entry) {
    entry.position == old @position
      and entry.follows == @position
      and @position.number == old @position.number - 1
      and @position.term <= old @position.term
  }

  if @position == history.beginning { return none }
  log = @log else fail @damaged()
  link = @link else fail @damaged()
  bytes = log.read_exact(link.at, link.size) else fail @damaged()
  contents = seal.unsealed(bytes) else fail @damaged()
  Line { entry, previous } = json.decode_saved<Line>(contents) catch _ { fail @damaged() }
  if entry.position != @position or not entry.comes_right_after(entry.follows) { fail @damaged() }

  (@link, @position) = (previous, entry.follows)
  entry
}

// A copy as it was at one moment, whatever is committed to it later. `bytes` is the
// checkpoint as it was on disk, if there was one.
pub type Snapshot { path: Path, checkpoint: Checkpoint, bytes: List<u8>? = none }

pub fn Snapshot.state(self) -> read State { @checkpoint.state }

pub fn Snapshot.cursor(self) -> Cursor {
  claim if succeeds { result.position == @state().position }

  log: io.File? = io.open("{@path}/log") catch io.Error { reason: :missing, .. } { none }
  Cursor { folder_name: "{@path}", log, link: @checkpoint.last, position: @state().position }
}

// Walks the log back until `step` gives none, and returns the entries that it gave, oldest first.
fn Snapshot.walk_back<E>(self, step: fn(edit Cursor) -> Entry? fails E) -> List<Entry> {
  var cursor = @cursor(), entries = List<Entry>()
  while step(edit cursor) is some(entry) { entries.push(entry) }
  entries.reverse()
  entries
}

// Returns the copy's history, oldest first.
pub fn Snapshot.entries(self) -> List<Entry> { @walk_back((edit cursor) => cursor.step_back()) }

// Like `entries`, but it leaves out those of earlier terms, and the earlier ones of this term.
pub fn Snapshot.entries_from(self, first: Position) -> List<Entry> {
  @walk_back((edit cursor) => {
    if cursor.position.order() >= first.order() { cursor.step_back() } else { none }
  })
}

// Like `entries`, but if the history is damaged, it has only those after the last damaged one.
pub fn Snapshot.entries_since_damage(self) -> List<Entry> {
  @walk_back((edit cursor) => cursor.step_back() catch Damaged(_) { none })
}

fn damaged(path: Path, detail: Str) -> Damaged { Damaged { folder_name: "{path}", detail } }

// Reads a copy, which is empty if the folder doesn't have one yet.
fn load(path: Path) -> Snapshot {
  // A checkpoint is always saved before the log is made, so look at the log first.
  has_log = io.exists("{path}/log")
  bytes = io.read("{path}/checkpoint") catch io.Error { reason: :missing, .. } {
    if has_log { fail damaged(path, "it has a log but no checkpoint") }
    return Snapshot { path, checkpoint: Checkpoint { state: State.new(), last: none } }
  }

  contents = seal.unsealed(bytes) else fail damaged(path, "its checkpoint fails its checksum")
  checkpoint = json.decode_saved<Checkpoint>(contents) catch e {
    fail damaged(path, "its checkpoint can't be read: {e}")
  }

  // The log has to reach the position that the checkpoint records.
  snapshot = Snapshot { path, checkpoint, bytes }
  var cursor = snapshot.cursor()
  _ = cursor.step_back()
  snapshot
}

pub fn open(path: Path) -> Snapshot {
  snapshot = load(path)
  if snapshot.state().is_empty() { fail NoCopy { folder_name: "{path}" } }
  snapshot
}

// Like `open`, for a copy whose entries will be passed on. Its last writer may not have made the
// checkpoint durable, and a power cut mustn't leave it with less than it has shipped.
pub fn open_to_ship(path: Path) -> Snapshot {
  snapshot = open(path)
  io.sync(path)
  snapshot
}

// The right to commit to a copy once. Other writers wait until it's used or dropped. It holds the
// locked folder open, so its writes go there even if the path comes to lead somewhere else.
pub type Writer { pub readonly snapshot: Snapshot, open_folder: io.Folder, lock: io.Lock }

fn lock_and_load(path: Path) -> Writer {
  open_folder = io.Folder.open_to_edit(path) catch io.Error { reason: :missing, .. } {
    fail NoCopy { folder_name: "{path}" }
  }

  lock = open_folder.lock()

  // The last writer may have been killed before its checkpoint was durable. Nothing may be built on
  // that, or reported as already done, until it is.
  open_folder.sync()
  Writer { snapshot: load(path), open_folder, lock }
}

pub fn open_to_write(path: Path) -> Writer {
  writer = lock_and_load(path)
  if writer.snapshot.state().is_empty() { fail NoCopy { folder_name: "{path}" } }
  writer
}

// Like `open_to_write`, but the copy is empty if there's none yet.
pub fn open_or_create(path: Path) -> Writer {
  io.make_folders(path)
  lock_and_load(path)
}

// An open folder follows no link, so this says where in the folder a linked file really is.
fn Writer.real_name(self, file: Str) -> Text {
  if @open_folder.stat(file)?.kind is not some(:link) { return file }
  file_details.resolve_inside_text(@snapshot.path, file, :follow)
}

// Someone who moves folders or files by hand takes no lock. So this fails unless the open folder is
// still at its path, and has the checkpoint that was read.
fn Writer.confirm_copy(self) {
  is_in_place = io.stat(@snapshot.path) is some(named)
    and @open_folder.stat() is some(opened)
    and named.is_same_file(opened)
  name = @real_name("checkpoint")
  found: List<u8>? = @open_folder.read(name) catch io.Error { reason: :missing, .. } { none }
  if not is_in_place or found != @snapshot.bytes {
    fail Replaced { folder_name: "{@snapshot.path}" }
  }
}

fn Writer.save_checkpoint(edit self, checkpoint: Checkpoint) {
  bytes = seal.sealed(json.encode(checkpoint)).into_bytes()
  name = @real_name("checkpoint")
  @confirm_copy()
  @open_folder.save(name, bytes)
  @snapshot.bytes = bytes
}

// Finds the line of a position in this copy's history.
fn Snapshot.link_to(self, position: Position) -> Link? {
  var cursor = @cursor()
  while cursor.position != position {
    _ = cursor.step_back() else panic("new entries follow a position that the copy has")
  }

  cursor.link
}

// Adds entries to the log, and makes `state` the copy's state, all or nothing. If the entries
// follow an earlier position than the copy's, those in between are `undone`. They leave its
// history, but stay in the file.
pub fn Writer.commit(take self, take state: State, entries: [Entry], undone: [Entry] = []) {
  require entries.last()?.position == state.position

  // The log skips nothing and repeats nothing, and loses only what's named as undone.
  proved require entries.size > 0 and lead(entries[0].follows, entries, state.position)
  proved require lead(entries[0].follows, undone, @snapshot.state().position)

  // If the old menu matched the old history, the new menu matches the new one.
  proved require keeps_menu_true(@snapshot.state().menu, undone, entries, state.menu)

  // Just what's undone is set aside, and a stranded change goes only if the new entries have it.
  proved require state.accounts_for(@snapshot.state(), undone, entries)

  // Only a later term has anything undone.
  proved require undone.size == 0 or state.position.term > @snapshot.state().position.term

  // Only the manager's choice has a promotion undone.
  proved require has_consent(undone, entries)

  // It saves this state and no other, apart from marking an empty copy as begun.
  claim before Writer.save_checkpoint(_, saved) {
    identical(saved.state, old state)
      or saved.state.is_empty() and (old self).snapshot.state().is_empty()
  }

  claim if succeeds {
    last Writer.save_checkpoint(_, saved) returned _ and identical(saved.state, old state)
  }

  // A checkpoint never gets ahead of what's durable in the log.
  claim before Writer.save_checkpoint(_, saved) {
    saved.state.is_empty() or io.Appender.sync returned _
  }

  claim before io.Appender.sync(_) { io.Appender.add returned _ }

  // It writes only through a folder that's open. By now, a path may lead to another copy.
  claim never uses files except [
    files.read,
    io.Folder.save,
    io.Folder.open_appender,
    io.Appender.cut_to,
    io.Appender.add,
    io.Appender.sync,
  ]

  log_size = @snapshot.checkpoint.log_size()

  // With this, a log that has no checkpoint is always damage, and never a first commit that
  // crashed.
  if @snapshot.state().is_empty() { @save_checkpoint(@snapshot.checkpoint) }

  // The appender notices if the log is replaced from here on.
  log_name = @real_name("log")
  @confirm_copy()
  var log = @open_folder.open_appender(log_name)

  var lines = "", last = @snapshot.link_to(entries[0].follows)
  for entry in entries {
    line = seal.sealed(json.encode(Line { entry, previous: last }))
    last = Link { at: log_size + lines.size, size: line.size }
    lines.add(line)
  }

  log.cut_to(log_size)
  log.add(lines)
  log.sync()

  @save_checkpoint(Checkpoint { state, last })
}

// Saves a state that's at the same position as before, and so has no new entries.
pub fn Writer.commit_in_place(take self, take state: State) {
  require state.position == @snapshot.state().position

  proved require state.only_drops_stranded(@snapshot.state())

  // It saves this state and no other, with the link that the copy had.
  claim before Writer.save_checkpoint(_, saved) {
    identical(saved.state, old state) and saved.last == (old self).snapshot.checkpoint.last
  }

  claim if succeeds { Writer.save_checkpoint returned _ }
  claim never uses files except [files.read, io.Folder.save]

  @save_checkpoint(Checkpoint { ..@snapshot.checkpoint, state })
}
