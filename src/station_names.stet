// Says when two spellings are one name, and which names are a splay's.
import unicode

// Two spellings are one name if they have the same key. It leaves out what doesn't show: invisible
// characters, and whether an accented letter was typed as one character or several.
pub fn name_key(name: Str) -> Text {
  var visible = ""
  for char in name.chars {
    if not unicode.is_default_ignorable(char) { visible.push_char(char) }
  }

  unicode.nfc(visible)
}

// Lasers write a name that shows only - and . for the end of a shot to the wall.
pub spec fn is_splay(name: Str) -> Bool {
  every byte in name_key(name).bytes { byte == '-' or byte == '.' }
}
