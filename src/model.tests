// A slow, plain model of the brief and NOTES.md, for days.tests. It shares no code with the server,
// and has no ids: a take lists its lines by number, and forgets one that has to be shot again.
import ../share/progress { Progress }
import ../share/tracks { Recording, Track, Verdict }

// There are few of each thing, so that moves often meet.
pub type Who = ngozi | emeka
pub type LineNumber = Int where 1 <= it <= 4
pub type DriveIndex = Int where 0 <= it <= 2

// Counts back from the newest take.
pub type TakeAge = Int where 0 <= it <= 2

pub type Move =
  | add_line(LineNumber, Who)
  | reword(LineNumber, is_correction: Bool)
  | recast(LineNumber)
  | renumber(LineNumber, LineNumber)
  | cut(LineNumber)
  | log(List<LineNumber>, Recording, List<DriveIndex>)
  | correct(TakeAge, List<LineNumber>, Recording)
  | delete(TakeAge)
  | judge(TakeAge, Track, Verdict?)
  | set_copy(TakeAge, DriveIndex, Bool)
  | set_lost(DriveIndex, Bool)
  | edit_drive(DriveIndex)
  | sign(Who)
  | withdraw(Who)

pub type StepKind = signed | withdrawn | reopened

pub data ModelLine { speaker: Who, words: Text }

pub data ModelTake {
  lines: List<Int>,
  recording: Recording,
  drives: List<Int>,
  verdicts: Map<Track, Verdict> = Map(),
}

pub data Model {
  lines: Map<Int, ModelLine>,
  takes: List<ModelTake> = [],  // newest first
  lost: List<Int> = [],
  steps: List<(Who, StepKind)> = [],
}

// ## What it knows

pub fn Model.numbers_of(self, who: Who) -> List<Int> {
  @lines.keys().filter(number => @lines.get(number)?.speaker == who).sorted()
}

pub fn Model.steps_of(self, who: Who) -> List<StepKind> {
  @steps.filter(step => step.0 == who).map(step => step.1)
}

pub fn Model.is_signed(self, who: Who) -> Bool { @steps_of(who).last() == :signed }

pub fn Model.is_all_covered(self, who: Who) -> Bool {
  @numbers_of(who).all(number => @progress(number) is :usable)
}

pub fn Model.progress(self, number: Int) -> Progress {
  for progress in [Progress.usable, :to_copy, :to_judge] {
    if Track.all.all(track => @takes.any(it => @brings(it, number, track, progress))) {
      return progress
    }
  }

  :to_shoot
}

// Whether the take brings that half of the line at least this far.
fn Model.brings(self, shot: ModelTake, number: Int, track: Track, progress: Progress) -> Bool {
  working = [0, 1, 2].count(drive => shot.drives.has(drive) and not @lost.has(drive))
  is_gone = working == 0 and not shot.drives.is_empty()
  if not shot.lines.has(number) or not was_recorded(shot, track) or is_gone { return false }
  match progress {
    :usable => shot.verdicts.get(track) == :accepted and working >= 2
    :to_copy => shot.verdicts.get(track) == :accepted
    else => shot.verdicts.get(track) != :rejected
  }
}

fn was_recorded(shot: ModelTake, track: Track) -> Bool {
  shot.recording != if track is :picture { :sound_only } else { :picture_only }
}

// ## Moves

// Returns whether the move is allowed. `words` are for a line that gets new ones.
pub fn Model.apply(edit self, move: Move, words: Str) -> Bool {
  if not @allows(move) { return false }
  @make(move, words)
  for who in Who.all {
    if @is_signed(who) and not @is_all_covered(who) { @steps.push((who, :reopened)) }
  }

  true
}

fn Model.allows(self, move: Move) -> Bool {
  match move {
    :add_line(number, _) => not @lines.has(number)
    :reword(number, _) | :recast(number) | :cut(number) => @lines.has(number)
    :renumber(from, to) => @lines.has(from) and (to == from or not @lines.has(to))
    :log(numbers, _, drives) =>
      numbers.all(number => @lines.has(number)) and not drives.any(drive => @lost.has(drive))
    :correct(age, numbers, recording) => {
      shot = @takes.get(age) else return false
      is_same = recording == shot.recording
        and [1, 2, 3, 4].all(number => shot.lines.has(number) == numbers.any(it => it == number))
      numbers.all(number => @lines.has(number)) and (is_same or shot.verdicts.is_empty())
    }
    :delete(age) => @takes.get(age) is some(shot) and shot.verdicts.is_empty()
    :judge(age, track, _) => @takes.get(age) is some(shot) and was_recorded(shot, track)
    :set_copy(age, drive, is_there) => age < @takes.size and not (is_there and @lost.has(drive))
    :set_lost(_, _) | :edit_drive(_) => true
    :sign(who) => not @is_signed(who) and not @numbers_of(who).is_empty() and @is_all_covered(who)
    :withdraw(who) => @is_signed(who)
  }
}

fn Model.make(edit self, move: Move, words: Str) {
  match move {
    :add_line(number, speaker) => @lines[number] = ModelLine { speaker, words: "" }
    :reword(number, is_correction) => {
      line = @line(number)
      if not is_correction and line.words != "" { @forget(number) }
      @lines[number] = ModelLine { ..line, words }
    }
    :recast(number) => {
      line = @line(number)
      @lines[number] = ModelLine {
        ..line,
        speaker: if line.speaker is :ngozi { :emeka } else { :ngozi },
      }

      @forget(number)
    }
    :renumber(from, to) => {
      line = @lines.swap_remove(from) else never
      @lines[to] = line
      for edit shot in @takes {
        shot.lines = shot.lines.map(it => if it == from { Int(to) } else { it })
      }
    }
    :cut(number) => {
      _ = @lines.swap_remove(number)
      @forget(number)
    }
    :log(numbers, recording, drives) => @takes.insert(0, ModelTake {
      lines: numbers.map(it => Int(it)),
      recording,
      drives: drives.map(it => Int(it)),
    })
    :correct(age, numbers, recording) => {
      @takes[age].lines = numbers.map(it => Int(it))
      @takes[age].recording = recording
    }
    :delete(age) => _ = @takes.remove(age)
    :judge(age, track, some(verdict)) => @takes[age].verdicts[track] = verdict
    :judge(age, track, none) => _ = @takes[age].verdicts.swap_remove(track)
    :set_copy(age, drive, is_there) => set(edit @takes[age].drives, drive, is_there)
    :set_lost(drive, is_lost) => set(edit @lost, drive, is_lost)
    :edit_drive(_) => {}
    :sign(who) => @steps.push((who, :signed))
    :withdraw(who) => @steps.push((who, :withdrawn))
  }
}

pub fn Model.line(self, number: Int) -> ModelLine { @lines.get(number) else never }

fn Model.forget(edit self, number: Int) {
  for edit shot in @takes { set(edit shot.lines, number, false) }
}

fn set(edit members: List<Int>, member: Int, is_in: Bool) {
  members.retain(it => it != member)
  if is_in { members.push(member) }
}
