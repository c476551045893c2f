// How the names of dishes and allergens are compared.
import text_search
import unicode

// Names have the same key if they differ only in case, in spacing or in characters that can't be
// seen, as pasted ones often do. A blank name has an empty key. It's never saved or shown.
pub fn key(name: Str) -> Text {
  var visible = ""
  for char in name.chars {
    if not unicode.is_default_ignorable(char) { visible.push_char(char) }
  }

  with_one_i(unicode.name_key(unicode.words(visible).join(" ")))
}

// Turns a key into one that also ignores accents and character width. That's too loose to tell
// names apart, so it's only for pointing out that two are alike.
pub fn loosened(name_key: Str) -> Text { key(text_search.fold(unicode.nfkd(name_key))) }

// Turkish pairs ı with I and i with İ, and other languages pair i with I, so all four are one
// letter. In lower case, İ has become an i and a dot (U+0307), which may come after another accent.
fn with_one_i(take lower: Text) -> Text {
  if not lower.contains("ı") and not lower.contains("\u{307}") { return lower }

  var merged = "", is_on_i = false
  for char in unicode.nfd(lower.replace("ı", "i")).chars {
    if unicode.category(char) is not :nonspacing_mark { is_on_i = char == 'i' }
    if not (is_on_i and char == '\u{307}') { merged.push_char(char) }
  }

  unicode.nfc(merged)
}
