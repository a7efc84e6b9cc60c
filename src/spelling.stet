// Compares what people type by how it reads.
import unicode

// Two texts have the same key if they differ only in capitals, in spaces at their ends, or in
// invisible characters, which often come with text that's pasted from a chat.
pub fn key(text: Str) -> Text {
  var visible = ""
  for char in text.chars {
    if not unicode.is_default_ignorable(char) { visible.push_char(char) }
  }

  unicode.name_key(visible)
}
