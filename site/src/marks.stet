// The small marks that say how a line stands. Each has words as well as a color.
import icons { Icon }
import ../../share/progress { Progress }
import ../../share/tracks { Track }
import ../../src/cast
import ../../src/coverage { Copies }

pub view TrackIcon(track: Track) {
  <Icon name={if track is :picture { icons.video } else { icons.mic }}/>
}

pub view ProgressBadge(progress: Progress) {
  <span class="badge progress {progress.name}">{progress.label}</span>
}

// A script names a speaker by their character, if they have one.
pub fn part_name(actor: cast.Details) -> Text {
  if actor.character.is_blank() { actor.name } else { actor.character }
}

pub table copies_label(count: Copies) -> Str {
  :lost       => "Every copy is lost"
  :not_copied => "Not copied"
  :one        => "One copy"
  :enough     => "Backed up"
}
