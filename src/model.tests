// A slow, plain model of the brief and NOTES.md, for against_model.tests. It shares no code with
// the server, and has no ids: a take lists its lines by number, and forgets one that has to be shot
// again.
import ../share/progress { Progress }
import ../share/tracks { Recording, Track, Verdict }

// There are few of each thing, so that moves often meet.
pub type Who = ngozi | emeka
pub type LineNumber = Int where 1 <= it <= 4
pub type DriveIndex = Int where 0 <= it <= 2

// Counts back from the newest take.
pub type TakeAge = Int where 0 <= it <= 2

pub type Move =
  | add_line(LineNumber, Who)
  | reword(LineNumber, is_correction: Bool)
  | recast(LineNumber)
  | renumber(LineNumber, LineNumber)
  | cut(LineNumber)
  | log(List<LineNumber>, Recording, List<DriveIndex>)
  | correct(TakeAge, List<LineNumber>, Recording)
  | delete(TakeAge)
  | judge(TakeAge, Track, Verdict?)
  | set_copy(TakeAge, DriveIndex, Bool)
  | set_lost(DriveIndex, Bool)
  | edit_drive(DriveIndex)
  | sign(Who)
  | withdraw(Who)

// Every take and numbered line is in the market. An actor may also have an aside in each other
// place, which is a line that's never shot.
pub type Place = market | bus | parlor

// A date in January.
pub type DayNumber = Int where 11 <= it <= 14

pub type Plan =
  | add_day(DayNumber)
  | redate(DayNumber, DayNumber)
  | remove_day(DayNumber)
  | put_on(Place, DayNumber)
  | take_off(Place, DayNumber)
  | make_current(DayNumber?)
  | set_aside(Place, Who, Bool)
  | sign_out(Who)
  | withdraw_sign_out(Who)

pub type StepKind = signed | withdrawn | reopened

pub data ModelLine { speaker: Who, words: Text }

pub data ModelTake {
  lines: List<Int>,
  recording: Recording,
  drives: List<Int>,
  verdicts: Map<Track, Verdict> = Map(),
}

pub data Model {
  lines: Map<Int, ModelLine>,
  takes: List<ModelTake> = [],  // newest first
  lost: List<Int> = [],
  steps: List<(Who, StepKind)> = [],
  asides: List<(Place, Who)> = [],
  days: Map<Int, List<Place>> = Map(),
  current: Int? = none,
  signed_out: List<Who> = [],
  flagged: List<Who> = [],
  sign_out_steps: List<(Who, StepKind)> = [],
}

// ## What it knows

pub fn Model.numbers_of(self, who: Who) -> List<Int> {
  @lines.keys().filter(number => @lines.get(number)?.speaker == who).sorted()
}

pub fn Model.steps_of(self, who: Who) -> List<StepKind> {
  @steps.filter(step => step.0 == who).map(step => step.1)
}

pub fn Model.is_signed(self, who: Who) -> Bool { @steps_of(who).last() == :signed }

pub fn Model.is_all_covered(self, who: Who) -> Bool { @part(who).all(line => line.1 is :usable) }

// Where each of their lines is, and how far it has come.
pub fn Model.part(self, who: Who) -> List<(Place, Progress)> {
  @numbers_of(who).map(number => (Place.market, @progress(number)))
    + @asides.filter(aside => aside.1 == who).map(aside => (aside.0, Progress.to_shoot))
}

pub fn Model.progress(self, number: Int) -> Progress {
  for progress in [Progress.usable, :to_copy, :to_judge] {
    if Track.all.all(track => @takes.any(it => @brings(it, number, track, progress))) {
      return progress
    }
  }

  :to_shoot
}

// Whether the take brings that half of the line at least this far.
fn Model.brings(self, shot: ModelTake, number: Int, track: Track, progress: Progress) -> Bool {
  working = [0, 1, 2].count(drive => shot.drives.has(drive) and not @lost.has(drive))
  is_gone = working == 0 and not shot.drives.is_empty()
  if not shot.lines.has(number) or not was_recorded(shot, track) or is_gone { return false }
  match progress {
    :usable => shot.verdicts.get(track) == :accepted and working >= 2
    :to_copy => shot.verdicts.get(track) == :accepted
    else => shot.verdicts.get(track) != :rejected
  }
}

fn was_recorded(shot: ModelTake, track: Track) -> Bool {
  shot.recording != if track is :picture { :sound_only } else { :picture_only }
}

fn Model.is_on(self, place: Place, day: Int?) -> Bool {
  @days.any((number, places) => day == number and places.has(place))
}

fn Model.later_days(self) -> List<Int> {
  @days.keys().filter(day => @current is some(today) and day > today).sorted()
}

fn Model.is_on_later_day(self, place: Place) -> Bool {
  @later_days().any(day => @is_on(place, day))
}

fn Model.uncovered(self, who: Who) -> List<(Place, Progress)> {
  @part(who).filter(line => line.1 is not :usable)
}

pub fn Model.due(self, who: Who) -> List<Progress> {
  @uncovered(who).filter(line => not @is_on_later_day(line.0)).map(line => line.1)
}

pub fn Model.carried_over(self, who: Who) -> List<Place> {
  Place.all.filter(place => {
    @uncovered(who).any(line => line.0 == place)
      and @is_on(place, @current)
      and @is_on_later_day(place)
  })
}

pub fn Model.next_day(self, who: Who) -> Int? {
  @later_days().first_where(day => @uncovered(who).any(line => @is_on(line.0, day)))
}

pub fn Model.is_called(self, who: Who) -> Bool { @part(who).any(line => @is_on(line.0, @current)) }

pub fn Model.left_in(self, place: Place) -> Int {
  Who.all.sum(who => @uncovered(who).count(line => line.0 == place))
}

// The lists on a phone: each one's day, and its places with how many of their lines are left there.
pub fn Model.scene_lists(self, who: Who) -> List<(Int, List<(Place, Int)>)> {
  if @current is none or @is_signed(who) { return [] }
  var lists = List<(Int, List<(Place, Int)>)>()
  for day in @days.keys().sorted() {
    is_for_today = @current == day and not @signed_out.has(who)
    if not is_for_today and @next_day(who) != day { continue }
    places = Place.all.filter(place => @is_on(place, day) and @part(who).any(it => it.0 == place))
    counts = places.map(place => (place, Int(@uncovered(who).count(line => line.0 == place))))
    if not counts.is_empty() { lists.push((day, counts)) }
  }

  lists
}

pub fn Model.needs_a_day(self, place: Place) -> Bool {
  is_planned = @days.any((day, places) => places.has(place) and day >= (@current else 0))
  @left_in(place) > 0 and not is_planned
}

// ## Moves

// Returns whether the move is allowed. `words` are for a line that gets new ones.
pub fn Model.apply(edit self, move: Move, words: Str) -> Bool {
  if not @allows(move) { return false }
  @make(move, words)
  @settle()
  true
}

fn Model.settle(edit self) {
  for who in Who.all {
    if @is_signed(who) and not @is_all_covered(who) { @steps.push((who, :reopened)) }
    if @is_signed(who) { set(edit @signed_out, who, false) }
    if @due(who).is_empty() {
      set(edit @flagged, who, false)
    } else if @signed_out.has(who) {
      set(edit @signed_out, who, false)
      set(edit @flagged, who, true)
      @sign_out_steps.push((who, :reopened))
    }
  }
}

fn Model.allows(self, move: Move) -> Bool {
  match move {
    :add_line(number, _) => not @lines.has(number)
    :reword(number, _) | :recast(number) | :cut(number) => @lines.has(number)
    :renumber(from, to) => @lines.has(from) and (to == from or not @lines.has(to))
    :log(numbers, _, drives) =>
      numbers.all(number => @lines.has(number)) and not drives.any(drive => @lost.has(drive))
    :correct(age, numbers, recording) => {
      shot = @takes.get(age) else return false
      is_same = recording == shot.recording
        and [1, 2, 3, 4].all(number => shot.lines.has(number) == numbers.any(it => it == number))
      numbers.all(number => @lines.has(number)) and (is_same or shot.verdicts.is_empty())
    }
    :delete(age) => @takes.get(age) is some(shot) and shot.verdicts.is_empty()
    :judge(age, track, _) => @takes.get(age) is some(shot) and was_recorded(shot, track)
    :set_copy(age, drive, is_there) => age < @takes.size and not (is_there and @lost.has(drive))
    :set_lost(_, _) | :edit_drive(_) => true
    :sign(who) => not @is_signed(who) and not @part(who).is_empty() and @is_all_covered(who)
    :withdraw(who) => @is_signed(who)
  }
}

fn Model.make(edit self, move: Move, words: Str) {
  match move {
    :add_line(number, speaker) => @lines[number] = ModelLine { speaker, words: "" }
    :reword(number, is_correction) => {
      line = @line(number)
      if not is_correction and line.words != "" { @forget(number) }
      @lines[number] = ModelLine { ..line, words }
    }
    :recast(number) => {
      line = @line(number)
      @lines[number] = ModelLine {
        ..line,
        speaker: if line.speaker is :ngozi { :emeka } else { :ngozi },
      }

      @forget(number)
    }
    :renumber(from, to) => {
      line = @lines.swap_remove(from) else never
      @lines[to] = line
      for edit shot in @takes {
        shot.lines = shot.lines.map(it => if it == from { Int(to) } else { it })
      }
    }
    :cut(number) => {
      _ = @lines.swap_remove(number)
      @forget(number)
    }
    :log(numbers, recording, drives) => @takes.insert(0, ModelTake {
      lines: numbers.map(it => Int(it)),
      recording,
      drives: drives.map(it => Int(it)),
    })
    :correct(age, numbers, recording) => {
      @takes[age].lines = numbers.map(it => Int(it))
      @takes[age].recording = recording
    }
    :delete(age) => _ = @takes.remove(age)
    :judge(age, track, some(verdict)) => @takes[age].verdicts[track] = verdict
    :judge(age, track, none) => _ = @takes[age].verdicts.swap_remove(track)
    :set_copy(age, drive, is_there) => set(edit @takes[age].drives, drive, is_there)
    :set_lost(drive, is_lost) => set(edit @lost, drive, is_lost)
    :edit_drive(_) => {}
    :sign(who) => @steps.push((who, :signed))
    :withdraw(who) => @steps.push((who, :withdrawn))
  }
}

pub fn Model.line(self, number: Int) -> ModelLine { @lines.get(number) else never }

fn Model.forget(edit self, number: Int) {
  for edit shot in @takes { set(edit shot.lines, number, false) }
}

fn set<T: Equal + Copy + Owned>(edit members: List<T>, member: T, is_in: Bool) {
  members.retain(it => it != member)
  if is_in { members.push(member) }
}

// ## Plans

// Returns whether the plan is allowed.
pub fn Model.follow(edit self, plan: Plan) -> Bool {
  if not @allows_plan(plan) { return false }
  match plan {
    :add_day(day) => @days[day] = []
    :redate(from, to) => {
      places = @days.swap_remove(from) else never
      @days[to] = places
    }
    :remove_day(day) => _ = @days.swap_remove(day)
    :put_on(place, day) => set(edit @days.get_or_insert(day, []), place, true)
    :take_off(place, day) => set(edit @days.get_or_insert(day, []), place, false)
    :make_current(day) => {
      chosen = day.map(it => Int(it))
      if chosen != @current { (@current, @signed_out, @flagged) = (chosen, [], []) }
    }
    :set_aside(place, who, is_there) => set(edit @asides, (place, who), is_there)
    :sign_out(who) => {
      @signed_out.push(who)
      @sign_out_steps.push((who, :signed))
    }
    :withdraw_sign_out(who) => {
      set(edit @signed_out, who, false)
      @sign_out_steps.push((who, :withdrawn))
    }
  }

  @settle()
  true
}

fn Model.allows_plan(self, plan: Plan) -> Bool {
  match plan {
    :add_day(day) => not @days.has(day)
    :redate(from, to) =>
      @days.has(from) and (to == from or (@current != from and not @days.has(to)))
    :remove_day(day) => @days.has(day) and @current != day
    :put_on(_, day) | :take_off(_, day) | :make_current(some(day)) => @days.has(day)
    :make_current(none) => true
    :set_aside(place, who, is_there) => place != :market and @asides.has((place, who)) != is_there
    :sign_out(who) => @current is not none
      and not @is_signed(who)
      and not @signed_out.has(who)
      and not @part(who).is_empty()
      and @due(who).is_empty()
    :withdraw_sign_out(who) => @signed_out.has(who)
  }
}
