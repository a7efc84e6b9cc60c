// The two halves of a take, which the director judges separately.

pub type Track = picture | sound
pub type Verdict = accepted | rejected

// Chooses this track's half of a pair. The page can't call the methods of the server's types, such
// as `TakeCard.ruling`, so it uses this directly.
pub fn Track.pick<T: Copy + Owned>(self, picture: T, sound: T) -> T {
  if self is :picture { picture } else { sound }
}

expect Track.all.map(track => track.pick("seen", "heard")) == ["seen", "heard"]

// What was recorded. Film crews call a picture-only take MOS, and a sound-only one a wild track.
pub table Recording | label: Str {
  both              | "Both"
  picture_only      | "Picture only"
  sound_only        | "Sound only"
}

pub table Recording.has(self, track: Track) -> Bool {
  :picture_only | :sound   => false
  :sound_only   | :picture => false
  _             | _        => true
}
