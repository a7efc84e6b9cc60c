// What's saved about the film. rules/ has the rules that every change to it follows.
import time { Date }
import server/private_rows { Private }
import server/store
import ../share/entries { Caption, DriveLabel, Name, Note, Number, SceneNumber, Words }
import ../share/tracks { Recording, Track, Verdict }

// Who did something, by their user id, and when. `renamings` is how many times their name had been
// changed by then, which says what they were called.
pub data Stamp { by: Text, at: Moment, renamings: Size = 0 }

// ## The script

pub data Actor { name: Name, character: Caption }
pub data Scene { number: SceneNumber, heading: Caption, day_ids: List<Text> = [] }

// Takes refer to a line by its id. So a line that has to be shot again gets a new one.
pub data Line { scene_id: Text, actor_id: Text, number: Number }

pub data LineIndexes { scene: store.Index<Text>, actor: store.Index<Text> }

pub LineIndexes is store.Indexes<Text, Line> {
  fn add_keys(edit self, _id: Text, line: Line) {
    @scene.add(line.scene_id)
    @actor.add(line.actor_id)
  }
}

// ## The schedule

// Each scene lists the days that it's on.
pub data ShootingDay { date: Date }

// ## Takes

// A revision counts the changes to one thing. A drive's is for whether it's lost.
pub data Drive { label: DriveLabel, kept_by: Caption, is_lost: Bool = false, revision: Size = 0 }

// What the crew says that a take is, and so what the director's verdicts are about.
pub data Slate { shot: Number, number: Number, recording: Recording, line_ids: List<Text> }

pub data Judgement { verdict: Verdict, stamp: Stamp }

pub data Take {
  scene_id: Text,
  slate: Slate,
  note: Note,
  logged: Stamp,
  drive_ids: List<Text>,
  picture: Judgement? = none,
  sound: Judgement? = none,
  picture_revision: Size = 0,
  sound_revision: Size = 0,
  copy_revisions: Map<Text, Size> = Map(),  // by the drive's id, once its copy has changed
}

pub fn Take.judgement(self, track: Track) -> Judgement? {
  match track {
    :picture => @picture
    :sound => @sound
  }
}

pub fn Take.verdict_revision(self, track: Track) -> Size {
  match track {
    :picture => @picture_revision
    :sound => @sound_revision
  }
}

pub fn Take.set_judgement(edit self, track: Track, judgement: Judgement?) {
  var revision = @verdict_revision(track)
  if judgement?.verdict != @judgement(track)?.verdict { revision += 1 }
  match track {
    :picture => (@picture, @picture_revision) = (judgement, revision)
    :sound => (@sound, @sound_revision) = (judgement, revision)
  }
}

pub fn Take.copy_revision(self, drive_id: Str) -> Size { @copy_revisions.get(drive_id) else 0 }

pub fn Take.set_copy(edit self, drive_id: Str, is_there: Bool) {
  if @drive_ids.has(drive_id) == is_there { return }
  if is_there { @drive_ids.push(drive_id) } else { @drive_ids.retain(id => id != drive_id) }
  @copy_revisions[drive_id] = @copy_revision(drive_id) + 1
}

pub fn Take.is_judged(self) -> Bool { @picture is not none or @sound is not none }

pub data TakeIndexes { scene: store.Index<Text>, line: store.Index<Text> }

pub TakeIndexes is store.Indexes<Text, Take> {
  fn add_keys(edit self, _id: Text, logged: Take) {
    claim every id: Text {
      @line.has(id) == (old @line.has(id) or logged.slate.line_ids.has(id))
    }

    claim every id: Text {
      @scene.has(id) == (old @scene.has(id) or id == logged.scene_id)
    }

    @scene.add(logged.scene_id)
    for line_id in logged.slate.line_ids { @line.add(line_id) }
  }
}

// ## Releases and sign-outs
// A release lets an actor go for good, and a sign-out for the current day. Each is signed, and may
// then be withdrawn or reopened. One that has been reopened is flagged for a while.

// A reopening has its cause, as in "rejected the sound of 4/1/2".
pub type Step = signed | withdrawn | reopened(cause: Text)
pub data ReleaseChange { actor_id: Text, step: Step }
pub data SignOutChange { actor_id: Text, step: Step }

// A release's flag isn't saved, since `releases.is_flagged` can tell it from the history.
pub data SignOutFlag { cause: Text, stamp: Stamp }

// ## The history

// A line's words on each side of an edit that kept its takes. They're as private as the line's.
pub data Rewording { line_id: Text, before: Private<Words>, after: Private<Words> }

pub data Event {
  stamp: Stamp,
  what: Text,
  release: ReleaseChange?,
  rewording: Rewording? = none,
  sign_out: SignOutChange? = none,
}

pub data EventIndexes {
  release: store.Index<Text>,
  reworded: store.Index<Text>,
  sign_out: store.Index<Text>,
}

pub EventIndexes is store.Indexes<Text, Event> {
  fn add_keys(edit self, _id: Text, event: Event) {
    if event.release is some(change) { @release.add(change.actor_id) }
    if event.rewording is some(rewording) { @reworded.add(rewording.line_id) }
    if event.sign_out is some(change) { @sign_out.add(change.actor_id) }
  }
}

pub type History = store.Table<Text, Event, store.InMemory, EventIndexes>

// ## The tables

// A table is keyed by its rows' ids, unless it says otherwise.
pub data Film {
  title: Caption = "",
  actors: store.Table<Text, Actor> = store.Table(),
  scenes: store.Table<Text, Scene> = store.Table(),
  lines: store.Table<Text, Line, store.InMemory, LineIndexes> = store.Table(),
  drives: store.Table<Text, Drive> = store.Table(),
  takes: store.Table<Text, Take, store.InMemory, TakeIndexes> = store.Table(),
  history: History = store.Table(),
  days: store.Table<Text, ShootingDay> = store.Table(),

  // Only the producer changes this, and never the clock. The revision counts its changes.
  current_day_id: Text? = none,
  day_revision: Size = 0,

  // The actor that each actor's account belongs to, by the user's id.
  accounts: store.Table<Text, Text> = store.Table(),

  // What each person used to be called, oldest first, by their user id.
  former_names: store.Table<Text, List<Name>> = store.Table(),

  // An actor's release is signed for as long as there's a row here under their id.
  signatures: store.Table<Text, Stamp> = store.Table(),

  // These are by the actor's id too. They're for the current day, and are emptied when it changes.
  sign_outs: store.Table<Text, Stamp> = store.Table(),
  sign_out_flags: store.Table<Text, SignOutFlag> = store.Table(),

  // Counts the changes to each actor's lines, by their id.
  line_revisions: store.Table<Text, Size> = store.Table(),

  // These two would hurt most to leak. A line's words are kept by its id, and their owner is its
  // actor's id. The director's reason for a rejection is kept by the take's id and the track's
  // name.
  words: store.Table<Text, Private<Words>> = store.Table(),
  reasons: store.Table<(Text, Text), Private<Note>> = store.Table(),
}

// Films are saved with the flags under their first name.
pub Film is store.Tables { sign_out_flags as "recalls" }

pub fn Film.former_names_of(self, user_id: Str) -> List<Name> { @former_names.get(user_id) else [] }

pub fn Film.line_revision(self, actor_id: Str) -> Size { @line_revisions.get(actor_id) else 0 }
