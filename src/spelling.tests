// How names that people type are shown and matched, in any alphabet.
import unicode
import server/scenarios { run_command }
import ./names
import ./scene { error_of, expect_refusal, files_of, ok, run_all, with_machine, with_primary }

with scenarios

fn with_empty_menu(story: fn()) {
  with_machine(() => {
    _ = ok("init a")
    story()
  })
}

fn chars_where(is_wanted: fn(Char) -> Bool) -> List<Char> {
  var found = List<Char>()
  for code in 0..=0x10ffff {
    if Char.of(u32(code)) is some(char) and is_wanted(char) { found.push(char) }
  }

  found
}

fn text_of(chars: [Char]) -> Text { chars.map(char => "{char}").join("") }

test "an allergen in any lower-case letters is shown as typed, and its capitals mean the same" {
  letters = chars_where(char => unicode.is_lower(char))
  with_empty_menu(() => {
    for chunk in letters.chunks(100) {
      allergen = text_of(chunk)
      capitals = unicode.upper(allergen)
      _ = ok("add a Satay 8 {allergen} {capitals}")
      expect ok("menu a").lines()[1] == "Satay  8.00  contains {allergen}"
      expect ok("add a Satay 8 {capitals}") == "Satay is already that way\n"
      expect ok("warn a Satay {capitals}") == "Satay is already that way\n"
      expect ok("unwarn a Satay {capitals}").ends_with("warning taken off: {allergen}\n")
      _ = ok("remove a Satay")
    }
  })
}

// The ways of changing case that Unicode gives, for any language, and for Turkish and Azerbaijani.
fn recasings(text: Str) -> List<Text> {
  // This also puts a Greek iota subscript last. Its capital is a letter, which would otherwise take
  // over an accent that was typed after it.
  apart = unicode.nfd(text)
  [
    unicode.upper(apart),
    unicode.lower(text),
    unicode.upper(apart.replace("i", "İ")),
    unicode.lower(apart.replace("I\u{307}", "i").replace("I", "ı")),
  ]
}

// An allergen is saved in lower case, so its case may be changed twice before it's compared.
test "in any language, a name matches itself in another case, with any accent" {
  for letter in chars_where(char => unicode.is_lower(char) or unicode.is_upper(char)) {
    for accent in ["", "\u{301}", "\u{307}", "\u{323}"] {
      name = "a{letter}{accent}a"
      for other in recasings(name).flat_map(once => [once] + recasings(once)) {
        expect names.key(other) == names.key(name)
      }
    }
  }
}

test "dishes are sorted as if i, ı, I and İ were one letter" {
  with_empty_menu(() => {
    sorted = ["Humus", "ıa", "İb", "Ic", "id", "İe", "ıf", "Jam"]
    for name in sorted.reversed() { _ = ok("add a {name} 1") }
    expect ok("menu a").lines()[1..].map(line => line.cut(' ').0) == sorted
  })
}

test "a set-aside warning keeps its letters, and counts as entered again in capitals" {
  with_empty_menu(() => {
    run_all(["add a Satay 8", "ship a b", "warn a Satay Eiweiß", "promote b", "ship b a"])

    expect ok("menu a").contains("! Satay may contain eiweiß:")
    _ = ok("warn b Satay EIWEISS")
    _ = ok("ship b a")
    expect not ok("menu a").contains("may contain")
  })
}

// A reader can't tell one of these from another. The command line refuses those that are unsafe.
const spaces = chars_where(char => char.is_space() and not char.is_unsafe_to_print())

const invisibles = chars_where(char => {
  unicode.is_default_ignorable(char)
    and unicode.category(char) is not :unassigned
    and not char.is_unsafe_to_print()
})

type Picks = List<u16> where it.size <= 3

fn picked(chars: [Char], picks: Picks) -> Text {
  text_of(picks.map(pick => chars[Int(pick) % chars.size]))
}

// What a name may pick up as it's typed or pasted, without reading any differently.
data Clutter { at_ends: Picks, in_word: Picks, space: u8, after_space: Picks }

fn Clutter.name(self, first_word: Str, second_word: Str) -> Text {
  ends = picked(spaces + invisibles, @at_ends)
  first = "{first_word[..1]}{picked(invisibles, @in_word)}{first_word[1..]}"
  gap = picked(spaces, [@space]) + picked(spaces + invisibles, @after_space)
  "'{ends}{first}{gap}{second_word}{ends}'"
}

test "names that read the same are one dish, with one set of warnings" (
  first: Clutter,
  second: Clutter,
) {
  (dish, allergen) = (first.name("Chicken", "satay"), first.name("tree", "nuts"))
  (same_dish, same_allergen) = (second.name("Chicken", "satay"), second.name("tree", "nuts"))
  with_empty_menu(() => {
    run_all(["ship a b", "add a {dish} 9 {allergen}"])
    _ = error_of("add a {same_dish} 9", 1)
    expect ok("warn a {same_dish} {same_allergen}").ends_with("is already that way\n")

    run_all(["promote b", "add b {same_dish} 9 {same_allergen}", "ship b a"])

    expect not ok("menu a").contains("may contain")
    _ = ok("unwarn b {dish} {allergen}")
    expect ok("menu b").lines().size == 2 and ok("menu b").ends_with("no warnings\n")
  })
}

test "a name with nothing to read is never saved" (picks: Picks) {
  blank = "'{picked(spaces + invisibles, picks)}'"
  with_empty_menu(() => {
    _ = ok("add a Satay 8")
    for command in ["add a {blank} 1", "add a Soup 1 {blank}", "warn a Satay {blank}"] {
      _ = error_of(command, 2)
    }
  })
}

test "names that read differently are different dishes" {
  with_empty_menu(() => {
    for name in ["Pâte", "Pâté", "Pate", "Pat e", "Pat", "Pate 2", "Żur", "Zur", "Píe", "Pie"] {
      expect ok("add a '{name}' 1").contains("{name}: added")
    }
  })
}

table Mark | text: Str {
  comma    | ","
  space    | " "
  period   | "."
  slash    | "/"
  hidden   | "\u{200b}"
}

type Marks = List<Mark> where it.size <= 2
data Punctuation { before: Marks, between: Marks, after: Marks }

fn marked(marks: Marks) -> Text { marks.map(mark => mark.text).join("") }

test "each warning that a reader sees on the menu is one that unwarn takes off" (
  marks: Punctuation,
  is_new_dish: Bool,
  is_first: Bool,
) {
  typed = "'{marked(marks.before)}egg{marked(marks.between)}milk{marked(marks.after)}'"
  allergens = if is_first { "{typed} soy" } else { "soy {typed}" }
  with_empty_menu(() => {
    if not is_new_dish { _ = ok("add a Cake 3") }
    before = files_of("a")
    command = if is_new_dish { "add a Cake 3" } else { "warn a Cake" }
    outcome = run_command("{command} {allergens}")
    if outcome.exit_code != 0 {
      expect typed.contains(",") and outcome.exit_code == 2 and files_of("a") == before
      expect outcome.stderr.contains("each allergen separately, with no comma")
      return
    }

    menu = ok("menu a")
    shown = menu.cut_text("contains ").1 else panic("the dish has warnings")
    for warning in shown.trim().split(',') { _ = ok("unwarn a Cake '{warning}'") }
    expect ok("menu a").ends_with("no warnings\n")
  })
}

test "Turkish names match in either case, and are shown as before" {
  with_empty_menu(() => {
    run_all(["add a Baklava 5 FISTIK", "add a Kek 4 fıstık", "add a Midye 3 İSTİRİDYE"])
    _ = ok("add a Balık 9 fish")
    expect ok("free a fıstık istiridye FISTIK").lines() == [
      "primary at position 5, term 1",
      "Balık  9.00  contains fish",
      "1 dish free of fıstık, istiridye",
    ]
    expect_refusal("add a BALIK 9", "BALIK is already on the menu")
    expect ok("menu a").lines()[1..] == [
      "Baklava  5.00  contains fistik",
      "Balık    9.00  contains fish",
      "Kek      4.00  contains fıstık",
      "Midye    3.00  contains i\u{307}sti\u{307}ri\u{307}dye",
    ]
  })
}

// Each row has ways of writing one word, and no row's word is part of another's.
const wordings: List<List<Text>> = [
  ["peanut", "PEANUT", "ｐｅａｎｕｔ", "pea\u{200b}nut", "péanut", "pe\u{301}anut"],
  ["σουσάμι", "ΣΟΥΣΑΜΙ", "σουσαμι", "σουσἄμι"],
  ["エビ", "ｴﾋﾞ", "エヒ\u{3099}"],
  ["đậu phộng", "dau phong", "ĐẬU  PHỘNG", "dau\u{3000}phong"],
  ["fıstık", "FISTIK", "FİSTİK", "fístik"],
  ["weiß", "WEISS", "ｗｅｉｓｓ"],
  ["łosoś", "LOSOS"],
  ["밀", "\u{1106}\u{1175}\u{11af}"],
  ["미"],
  ["ปู"],
  ["ปลา"],
]

// One of the two may be part of a longer name.
type Padding = neither | warning | allergen

test "a dish is never offered in silence if its warning is a way of writing the allergen" {
  (word, padding) = (each(0..wordings.size), each(Padding.all))
  pad = each("%s", "raw %", "x%x")
  with_empty_menu(() => {
    // Each dish is named for the row of its warning, so they're listed in this order.
    var dishes = List<(Int, Text, Text)>()
    for row, spellings in wordings {
      for column, spelling in spellings {
        name = "Dish{row.zero_pad(2)}{column}"
        warning = if padding is :warning { pad.replace("%", spelling) } else { spelling }
        _ = ok("add a {name} 1 '{warning}'")
        dishes.push((row, name, unicode.lower(warning)))
      }
    }

    for spelling in wordings[word] {
      allergen = if padding is :allergen { pad.replace("%", spelling) } else { spelling }
      lines = ok("free a '{allergen}'").lines()
      offered = dishes.filter(((_, name, _)) => lines.any(line => line.starts_with(name)))
      expected = offered.filter(((row, _, _)) => row == word).map(((_, name, warning)) => {
        "! {name} contains {warning}, which may mean {unicode.lower(allergen)}"
      })

      expect lines.filter(line => line.contains("may mean")).join("\n") == expected.join("\n")
      expect offered.count(((row, _, _)) => row != word) == dishes.size - wordings[word].size
    }
  })
}

test "an allergen keeps its letters" {
  with_primary(() => {
    expect ok("warn a Satay Eiweiß γάλακτος")
      == "position 3, term 1: Satay: warning added: eiweiß, γάλακτος\n"
    expect ok("menu a").lines()[1] == "Satay  8.50  contains soy, eiweiß, γάλακτος"
  })
}

test "a dish that looks just like a listed one isn't added without its warnings" {
  with_primary(() => {
    _ = ok("add a 'Chicken satay' 9 peanut")
    pasted = each("Chicken\u{a0}satay", "Chicken satay\u{200b}", "Chicken  satay")
    expect_refusal("add a '{pasted}' 9", "{pasted} is already on the menu")
  })
}

test "a name that's invisible is blank" {
  with_primary(() => {
    _ = error_of(each("add a \u{200b} 1", "warn a Satay \u{feff}"), 2)
  })
}

test "an allergen with a comma is refused" {
  with_primary(() => {
    command = each("add a Cake 3 egg, milk", "add a Cake 3 'egg, milk'")
    expect error_of(command, 2).contains("each allergen separately, with no comma")
  })
}

test "a dish's name may have a comma" {
  with_primary(() => {
    _ = ok("add a 'Cake, iced' 3 egg")
    expect ok("warn a 'Cake, iced' milk") == "position 4, term 1: Cake, iced: warning added: milk\n"
  })
}
