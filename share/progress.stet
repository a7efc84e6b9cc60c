// How far a line's picture or sound has come, from worst to best.
import ./tracks { Track }

pub table Progress | label: Str {
  to_shoot         | "To shoot"
  to_judge         | "To judge"
  to_copy          | "To back up"
  usable           | "Usable"
}

pub data Coverage { picture: Progress, sound: Progress }

pub fn Coverage.of(self, track: Track) -> Progress {
  if track is :picture { @picture } else { @sound }
}

// A line is only as far along as its worse half.
pub fn Coverage.overall(self) -> Progress {
  claim (result == :usable) == (@picture == :usable and @sound == :usable)

  if Int(@picture) < Int(@sound) { @picture } else { @sound }
}

pub fn Coverage.is_covered(self) -> Bool { @overall() == :usable }
