// The limits on what people type. A form shows the message that follows each `where`.

pub type Name = Text
  where not it.is_blank() and it.char_count() <= 100, "Enter a name of up to 100 characters."

pub type Caption = Text where it.char_count() <= 100, "Keep this to 100 characters."

pub type Note = Text where it.char_count() <= 500, "Keep this to 500 characters."
pub type Words = Text where it.char_count() <= 5_000, "Keep a line to 5,000 characters."

// The number of a line, a shot or a take.
pub type Number = Int where 1 <= it <= 9_999, "Enter a number from 1 to 9999."

pub type SceneNumber = Text
  where not it.is_blank() and it.char_count() <= 8, "Enter a scene number, such as 12 or 12A."

pub type DriveLabel = Text
  where not it.is_blank() and it.char_count() <= 30, "Enter a label of up to 30 characters."
