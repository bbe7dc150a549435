// When two names count as the same.
import text_search
import unicode

// Names have the same key if they read alike. A page draws any run of spaces as one, and pasted
// text often brings no-break spaces and invisible characters.
pub fn key_of(name: Str) -> Text {
  var visible = ""
  for char in name.chars {
    if not unicode.is_default_ignorable(char) { visible.push_char(as_typed(char)) }
  }

  unicode.name_key(unicode.words(visible).join(" "))
}

// Whether a search for `query` finds the name. text_search alone tells U+2015 from a hyphen.
pub fn is_found_by(name: Str, query: Str) -> Bool {
  text_search.contains(all_as_typed(name), all_as_typed(query))
}

fn all_as_typed(text: Str) -> Text {
  var typed = ""
  for char in text.chars { typed.push_char(as_typed(char)) }
  typed
}

// Undoes what a word processor does to a quote or a hyphen.
table as_typed(char: Char) -> Char {
  '\u{2018}' or '\u{2019}' => '\''
  '\u{201c}' or '\u{201d}' => '"'
  '\u{2010}'..='\u{2015}'  => '-'
  else                     => char
}
