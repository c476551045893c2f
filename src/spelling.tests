// How names that people type are shown and matched, in any alphabet.
import unicode
import server/scenarios
import ./main
import ./scene { ok }

with scenarios

fn with_primary(story: fn()) {
  scenarios.run(main.main, autostart: false, () => {
    _ = ok("init a")
    story()
  })
}

fn chars_where(is_wanted: fn(Char) -> Bool) -> List<Char> {
  var found = List<Char>()
  for code in 0..=0x10ffff {
    if Char.of(u32(code)) is some(char) and is_wanted(char) { found.push(char) }
  }

  found
}

fn text_of(chars: [Char]) -> Text { chars.map(char => "{char}").join("") }

// The capital of the Turkish ı is I, which Unicode pairs with i.
test "an allergen in any lower-case letters is shown as typed, and its capitals mean the same" {
  letters = chars_where(char => unicode.is_lower(char) and char != 'ı')
  with_primary(() => {
    for chunk in letters.chunks(100) {
      allergen = text_of(chunk)
      capitals = unicode.upper(allergen)
      _ = ok("add a Satay 8 {allergen} {capitals}")
      expect ok("menu a").lines()[1] == "Satay  8.00  contains {allergen}"
      expect ok("add a Satay 8 {capitals}") == "Satay is already that way\n"
      expect ok("warn a Satay {capitals}") == "Satay is already that way\n"
      expect ok("unwarn a Satay {capitals}").ends_with("warning taken off: {allergen}\n")
      _ = ok("remove a Satay")
    }
  })
}

test "a set-aside warning keeps its letters, and counts as entered again in capitals" {
  with_primary(() => {
    for command in ["add a Satay 8", "ship a b", "warn a Satay Eiweiß", "promote b", "ship b a"] {
      _ = ok(command)
    }

    expect ok("menu a").contains("! Satay may contain eiweiß:")
    _ = ok("warn b Satay EIWEISS")
    _ = ok("ship b a")
    expect not ok("menu a").contains("may contain")
  })
}
