// When two names count as the same.
import unicode

// Names have the same key if they read alike. A page draws any run of spaces as one, and pasted
// text often brings no-break spaces and invisible characters.
pub fn key_of(name: Str) -> Text {
  var visible = ""
  for char in name.chars {
    if not unicode.is_default_ignorable(char) { visible.push_char(char) }
  }

  unicode.name_key(unicode.words(visible).join(" "))
}
