// Compares what people type by how it reads.
import unicode

// Two texts have the same key if they differ only in capitals, in spaces at their ends, or in
// invisible characters, which often come with text that's pasted from a chat.
pub fn key(text: Str) -> Text {
  var visible = ""
  for char in text.chars {
    if not unicode.is_default_ignorable(char) { visible.push_char(char) }
  }

  unicode.name_key(visible)
}

// The same, but with no spaces at all. Drives' labels and actors' names are told apart by this.
pub fn label_key(label: Str) -> Text {
  var unspaced = ""
  for char in key(label).chars {
    if not unicode.trim("{char}").is_empty() { unspaced.push_char(char) }
  }

  unspaced
}
