// Promoting a copy that's damaged.
import server/scenarios { read_file, read_file_bytes, write_file }
import ./scene { error_of, expect_damage, ok, run_all, with_primary }
import ./seal

with scenarios

// Starts with the primary a and its replica b, both at position 3.
fn with_replica(story: fn()) {
  with_primary(() => {
    run_all(["add a Tart 3 egg", "ship a b"])
    story()
  })
}

// Damages the entry that has this word.
fn damage_entry(folder: Str, word: Str) {
  log = read_file("{folder}/log") else panic("a copy has a log")
  expect log.count(word) == 1
  write_file("{folder}/log", log.replace(word, word.upper_ascii()))
}

test "a copy with an old entry that's damaged isn't promoted, even if it's already a primary" {
  folder = each("b", "a")
  with_replica(() => {
    damage_entry(folder, "Satay")
    message = error_of("promote {folder}", 3)
    expect message.starts_with("menulog: {folder} is damaged: entry 2 of its log")
    expect message.contains("--anyway")
  })
}

fn expect_promote_to_report_as_check_does(folder: Str, other: Str) {
  checked = error_of("check {folder}", 3)
  for command in ["promote {folder}", "promote {folder} --over {other}"] {
    message = error_of(command, 3)
    expect message.starts_with(checked.trim()) and message.contains("--anyway")
  }
}

type Thousandths = Int where 0 <= it < 1000

test "promote reports damage to any byte, as check does, and changes nothing" (
  is_primary: Bool,
  is_in_log: Bool,
  thousandths: Thousandths,
  new_byte: u8?,
) {
  (folder, other) = if is_primary { ("a", "b") } else { ("b", "a") }
  with_replica(() => {
    path = if is_in_log { "{folder}/log" } else { "{folder}/checkpoint" }
    var bytes = read_file_bytes(path) else panic("a copy has both files")
    at = bytes.size * thousandths / 1000
    if new_byte == bytes[at] { return }
    if new_byte is some(byte) { bytes[at] = byte } else { bytes.truncate(at) }
    write_file(path, bytes)
    expect_promote_to_report_as_check_does(folder, other)
  })
}

test "promote reports damage that has a good checksum too" {
  path = each("b/checkpoint", "b/log")
  with_replica(() => {
    run_all(["price a Satay 9", "ship a b"])

    // The checkpoint then has a menu that its log doesn't give, or entry 4 doesn't fit entry 2.
    file = read_file(path) else panic("a copy has both files")
    line = file.lines().first_where(line => line.contains("soy")) else panic("Satay has soy")
    contents = (line.cut(' ').1 else panic("a line has a checksum")).replace("soy", "rye")
    write_file(path, file.replace("{line}\n", seal.sealed(contents)))
    expect_promote_to_report_as_check_does("b", "a")
  })
}

test "a copy that's promoted anyway takes edits and ships them, but never its damage" {
  with_replica(() => {
    damage_entry("b", "Satay")
    expect ok("promote b --anyway") == "position 4, term 2: became the primary\n"
    expect ok("promote b --anyway") == "b is already a primary, at position 4, term 2\n"
    _ = ok("warn b Satay peanut")
    expect ok("ship b a") == "shipped 2 entries: a is a replica at position 5, term 2\n"
    expect_damage("check b", "b", 2)
    expect_damage("ship b new", "b", 2)
  })
}

test "a copy that can't be opened isn't promoted anyway" {
  with_replica(() => {
    damage_entry("b", "Tart")
    expect_damage("promote b --anyway", "b", 3)
  })
}

// b is in term 3, and has the terminal d. Its rival c is in term 2. They parted after Tart.
fn with_rivals_that_added_dishes(story: fn()) {
  with_replica(() => {
    run_all(["ship a c", "promote c", "add c Curry 9", "add c Rice 2"])
    run_all(["promote a --over b", "ship a b", "promote b", "add b Soup 4", "add b Cake 3"])
    _ = ok("ship b d")
    story()
  })
}

test "a damaged copy can be chosen anyway, once, even if the damage hides where the two parted" {
  with_rivals_that_added_dishes(() => {
    damage_entry("b", each("Satay", "Soup"))
    choice = "promote b --over c --anyway"
    expect ok(choice) == "position 8, term 4: became the primary\n"
    expect ok(choice) == "b is already a primary, at position 8, term 4\n"
    _ = ok("ship b d")
    expect ok("ship d c").contains("undid and set aside 2 stranded changes")
  })
}

test "damage to the loser before the two parted doesn't stop a choice" {
  with_rivals_that_added_dishes(() => {
    damage_entry("c", "Satay")
    is_winner_damaged = each(false, true)
    if is_winner_damaged { damage_entry("b", "Satay") }
    _ = ok(if is_winner_damaged { "promote b --over c --anyway" } else { "promote b --over c" })
    expect ok("ship b c").contains("undid and set aside 2 stranded changes")
  })
}

test "damage that may hide the loser's promotions is reported" {
  with_rivals_that_added_dishes(() => {
    damage_entry("c", "Curry")
    expect_damage(each("promote b --over c", "promote b --over c --anyway"), "c", 5)
  })
}
