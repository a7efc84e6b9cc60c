// The two halves of a take, which the director judges separately.

pub type Track = picture | sound
pub type Verdict = accepted | rejected

// What was recorded. Film crews call a picture-only take MOS, and a sound-only one a wild track.
pub table Recording | label: Str {
  both              | "Both"
  picture_only      | "Picture only"
  sound_only        | "Sound only"
}

pub table Recording.has(self, track: Track) -> Bool {
  :picture_only | :sound   => false
  :sound_only   | :picture => false
  _             | _        => true
}
