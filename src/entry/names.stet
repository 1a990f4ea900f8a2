// Reading a field as a name, so that two names can't differ in a way that nobody sees.
part of entry

// `names` are those in use, and `replaces` is a position among them. In an older trial they may
// have invisible characters or other spaces. Such a name is kept until it's changed, and one that's
// typed like it takes its spelling, so that the two count as the same.
fn Entry.name(self, take names: List<Name>) -> Name {
  if @replaces is some(index) {
    own = names.remove(index)
    if @fields[name_field].text == own { return own }
  }

  typed = Name.of(tidied(@fields[name_field].text))
    else fail Mistake { field: name_field, message: "Type a name, with no control characters." }
  if names.any(name => is_same_name(name, typed)) { return typed }
  names.first_where(name => is_same_name(tidied(name), typed)) else typed
}

fn is_same_name(first: Str, second: Str) -> Bool {
  unicode.name_key(first) == unicode.name_key(second)
}

// Leaves one ordinary space between words. An invisible character mustn't split a run of spaces, so
// those go first.
fn tidied(name: Str) -> Text { unicode.words(visible(name)).join(" ") }

// Drops the soft hyphen, the zero-width space, the joiners and the byte-order mark.
fn visible(text: Str) -> Text {
  var kept = ""
  for char in text.chars {
    if char is not '\u{ad}' | '\u{200b}'..='\u{200d}' | '\u{2060}' | '\u{feff}' {
      kept.push_char(char)
    }
  }

  kept
}
