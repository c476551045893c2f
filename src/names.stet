// How the names of dishes and allergens are compared.
import unicode

// Names have the same key if they differ only in case, in spacing or in characters that can't be
// seen, as pasted ones often do. A blank name has an empty key. It's never saved or shown.
pub fn key(name: Str) -> Text {
  var visible = ""
  for char in name.chars {
    if not unicode.is_default_ignorable(char) { visible.push_char(char) }
  }

  unicode.name_key(unicode.words(visible).join(" "))
}
