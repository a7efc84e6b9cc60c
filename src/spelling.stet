// Compares what people type by how it reads.
import unicode

// Two texts have the same key if they differ only in capitals, in spaces at their ends, or in
// invisible characters, which often come with text that's pasted from a chat. A space inside still
// counts, so "4 A" isn't "4A". This is for scenes' numbers and pasted speakers.
pub fn key_with_spaces(text: Str) -> Text {
  var visible = ""
  for char in text.chars {
    if not unicode.is_default_ignorable(char) { visible.push_char(char) }
  }

  unicode.name_key(visible)
}

// The same, but no space counts, so "R e d" is "Red". This is for drives' labels and actors' names.
pub fn key_without_spaces(text: Str) -> Text {
  var unspaced = ""
  for char in key_with_spaces(text).chars {
    if not unicode.trim("{char}").is_empty() { unspaced.push_char(char) }
  }

  unspaced
}
