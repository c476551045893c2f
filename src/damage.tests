// What each command does with a copy that's damaged.
import server/scenarios { read_file, read_file_bytes, run_command, write_file }
import ./free { with_till }
import ./scene {
  copy_folder, error_of, expect_refusal, ok, replace_in_file, run_all, with_failover, with_primary,
  with_stranded,
}
import ./seal

with scenarios

// Starts with the primary a and its replica b, both at position 3.
fn with_replica(story: fn()) {
  with_primary(() => {
    run_all(["add a Tart 3 egg", "ship a b"])
    story()
  })
}

// Damages the line that has this text, by changing the text's first letter.
fn damage_line(path: Str, text: Str) { replace_in_file(path, text, "x{text[1..]}") }

// Changes the first line that has `from`, and gives it the right checksum.
fn reseal_line(path: Str, from: Str, to: Str) {
  file = read_file(path) else panic("a copy has both files")
  line = "{file.lines().first_where(line => line.contains(from)) else panic("a line has it")}\n"
  contents = (seal.unsealed(line) else panic("it's intact")).utf8_lossy()
  expect contents.count(from) == 1
  replace_in_file(path, line, seal.sealed(contents.replace(from, to)))
}

type Thousandths = Int where 0 <= it < 1000

// One byte of a copy's files is replaced, or with no new byte, the file is cut short there.
data ByteDamage { is_in_log: Bool, thousandths: Thousandths, new_byte: u8? }

// Returns where the damage is, or none if the file had that byte there already.
fn ByteDamage.apply(self, folder: Str) -> Int? {
  path = if @is_in_log { "{folder}/log" } else { "{folder}/checkpoint" }
  var bytes = read_file_bytes(path) else panic("a copy has both files")
  at = bytes.size * @thousandths / 1000
  if @new_byte == bytes[at] { return none }
  if @new_byte is some(byte) { bytes[at] = byte } else { bytes.truncate(at) }
  write_file(path, bytes)
  at
}

fn expect_damage(arguments: Str, folder: Str, number: Int) {
  expect error_of(arguments, 3)
    == "menulog: {folder} is damaged: entry {number} of its log can't be read\n"
}

test "damage to any byte is reported, and is never shown or shipped" (damage: ByteDamage) {
  with_primary(() => {
    last_line_at = (read_file("a/log") else panic("a copy has a log")).size
    _ = ok("warn a Satay peanut")
    expect ok("check a") == "the menu matches the log at position 3, term 1\n"
    true_menu = ok("menu a")

    at = damage.apply("a") else return
    for command in ["check a", "log a", "ship a b"] {
      expect error_of(command, 3).starts_with("menulog: a is damaged")
    }

    expect_refusal("menu b", "b has no menu")

    // The menu needs only the checkpoint and the log's last line.
    is_before_last_line = damage.is_in_log and damage.new_byte is not none and at < last_line_at
    expect run_command("menu a").stdout == if is_before_last_line { true_menu } else { "" }
  })
}

test "a return stops, and changes nothing, at a damaged entry that it has to undo or apply" {
  with_failover(() => {
    // Now neither entry is its log's last, which every command reads.
    _ = ok("price b Soup 5")
    (folder, word, number) = each(("a", `soy"]},"after"`, 3), ("b", `Soup","after"`, 4))
    damage_line("{folder}/log", word)
    expect_damage("ship b a", folder, number)
  })
}

test "a checkpoint in which a stranded number is repeated, or would be, is damaged" {
  with_failover(() => {
    _ = ok("ship b a")
    (from, to) =
      each((`"number":2,"entry"`, `"number":1,"entry"`), (`"stranded_ever":2`, `"stranded_ever":1`))
    reseal_line("a/checkpoint", from, to)
    expect error_of("dismiss a 1", 3).starts_with("menulog: a is damaged")
  })
}

test "an intact log that ends at another position than the checkpoint's is damaged" {
  with_primary(() => {
    reseal_line(
      "a/checkpoint",
      `"number":2,"term":1`,
      each(`"number":3,"term":1`, `"number":2,"term":2`),
    )
    for command in ["menu a", "warn a Satay egg", "ship a b"] {
      expect error_of(command, 3).starts_with("menulog: a is damaged")
    }
  })
}

test "a return that finds a menu which its log doesn't give saves nothing" {
  with_failover(() => {
    // This is noticed only after both changes were set aside in memory.
    reseal_line("a/checkpoint", "peanut", "sesame")
    expect error_of("ship b a", 3) == "menulog: entry 4 doesn't fit the history before it\n"
  })
}

test "check notices a checkpoint that's intact but disagrees with the log" {
  with_primary(() => {
    reseal_line("a/checkpoint", "soy", "egg")
    expect error_of("check a", 3)
      == "menulog: a is damaged: its menu isn't the one that its log gives\n"
  })
}

test "someone else's file named log isn't overwritten" {
  with_primary(() => {
    write_file("diary/log", "Dear diary")
    _ = error_of("init diary", 3)
    expect read_file("diary/log") == "Dear diary"
  })
}

test "a copy with an old entry that's damaged isn't promoted, even if it's already a primary" {
  folder = each("b", "a")
  with_replica(() => {
    damage_line("{folder}/log", "Satay")
    message = error_of("promote {folder}", 3)
    expect message.starts_with("menulog: {folder} is damaged: entry 2 of its log")
    expect message.contains("--anyway")
  })
}

fn expect_promote_to_report_as_check_does(folder: Str, other: Str) {
  checked = error_of("check {folder}", 3)
  for command in ["promote {folder}", "promote {folder} --over {other}"] {
    message = error_of(command, 3)
    expect message.starts_with(checked.trim()) and message.contains("--anyway")
  }
}

test "promote reports damage to any byte, as check does, and changes nothing" (
  is_primary: Bool,
  damage: ByteDamage,
) {
  (folder, other) = if is_primary { ("a", "b") } else { ("b", "a") }
  with_replica(() => {
    if damage.apply(folder) is none { return }
    expect_promote_to_report_as_check_does(folder, other)
  })
}

test "promote reports damage that has a good checksum too" {
  path = each("b/checkpoint", "b/log")
  with_replica(() => {
    run_all(["price a Satay 9", "ship a b"])

    // The checkpoint then has a menu that its log doesn't give, or entry 4 doesn't fit entry 2.
    reseal_line(path, "soy", "rye")
    expect_promote_to_report_as_check_does("b", "a")
  })
}

test "a copy that's promoted anyway takes edits and ships them, but never its damage" {
  with_replica(() => {
    damage_line("b/log", "Satay")
    expect ok("promote b --anyway") == "position 4, term 2: became the primary\n"
    expect ok("promote b --anyway") == "b is already a primary, at position 4, term 2\n"
    _ = ok("warn b Satay peanut")
    expect ok("ship b a") == "shipped 2 entries: a is a replica at position 5, term 2\n"
    expect_damage("check b", "b", 2)
    expect_damage("ship b new", "b", 2)
  })
}

test "a copy that can't be opened isn't promoted anyway" {
  with_replica(() => {
    damage_line("b/log", "Tart")
    expect_damage("promote b --anyway", "b", 3)
  })
}

// b is in term 3, and has the terminal d. Its rival c is in term 2. They parted after Tart.
fn with_rivals_that_added_dishes(story: fn()) {
  with_replica(() => {
    run_all(["ship a c", "promote c", "add c Curry 9", "add c Rice 2"])
    run_all(["promote a --over b", "ship a b", "promote b", "add b Soup 4", "add b Cake 3"])
    _ = ok("ship b d")
    story()
  })
}

test "a damaged copy can be chosen anyway, once, even if the damage hides where the two parted" {
  with_rivals_that_added_dishes(() => {
    damage_line("b/log", each("Satay", "Soup"))
    choice = "promote b --over c --anyway"
    expect ok(choice) == "position 8, term 4: became the primary\n"
    expect ok(choice) == "b is already a primary, at position 8, term 4\n"
    _ = ok("ship b d")
    expect ok("ship d c").contains("undid and set aside 2 stranded changes")
  })
}

test "damage to the loser before the two parted doesn't stop a choice" {
  with_rivals_that_added_dishes(() => {
    damage_line("c/log", "Satay")
    is_winner_damaged = each(false, true)
    if is_winner_damaged { damage_line("b/log", "Satay") }
    _ = ok(if is_winner_damaged { "promote b --over c --anyway" } else { "promote b --over c" })
    expect ok("ship b c").contains("undid and set aside 2 stranded changes")
  })
}

test "damage that may hide the loser's promotions is reported" {
  with_rivals_that_added_dishes(() => {
    damage_line("c/log", "Curry")
    expect_damage(each("promote b --over c", "promote b --over c --anyway"), "c", 5)
  })
}

test "recover reports damage that may hide a recovery, and isn't stopped by older damage" {
  with_stranded(["warn a Satay peanut"], () => {
    run_all(["recover a b", "price b Satay 9"])
    copy_folder("b", "healthy")
    damage_line("b/log", "Tart")
    _ = error_of("check b", 3)
    expect ok("recover c b") == "#1 already recovered\n0 recovered, 0 held\n"

    copy_folder("healthy", "b")
    damage_line("b/log", "recovers")
    expect_damage("recover c b", "b", 5)
  })
}

test "free reports a missing or damaged copy as menu does" {
  with_till(() => {
    expect_refusal("free typo egg", "typo has no menu")

    (path, word) = each(("till/checkpoint", "celery"), ("till/log", "Pad thai"))
    damage_line(path, word)
    message = error_of("free till celery", 3)
    expect message.contains("damaged") and message == error_of("menu till", 3)
  })
}
