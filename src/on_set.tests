// The people and the steps that the tests share.
import calls { Edit, ExportCall, Seen }
import time { Date }
import server/scenarios { TestClient }
import ../share/tracks { Recording, Track, Verdict }
import ./account { signed_in }
import ./activity
import ./cast
import ./copies { SeenCopy }
import ./drives { ListedDrive }
import ./due_lines { DayStage }
import ./judging { Subject }
import ./lines { ListedLine, ScriptLine }
import ./own_part
import ./people { invited }
import ./releases { Release, Stage, Terms }
import ./scenes
import ./schedule { Calendar, Choice, ListedDay }
import ./sign_outs { Sheet }
import ./take_cards { TakeCard }
import ./takes { ListedTake }

// Funke is the producer, Kemi the director, and Tunde is on the crew.
pub data Unit { producer: TestClient, director: TestClient, crew: TestClient }

pub fn Unit.new() -> Unit {
  producer = signed_in("producer")
  rename(producer, "Funke")
  Unit { producer, director: invited("Kemi", :director).0, crew: invited("Tunde", :crew).0 }
}

pub fn rename(person: TestClient, name: Str) {
  _ = person.send(Server.account.rename(Edit.of(person.send(Server.account.me()).name, name)))
}

pub fn Unit.add_scene(self, number: Str, heading: Str = "") -> Text {
  @producer.send(Server.scenes.add(scenes.Details { number, heading }))
}

pub fn Unit.add_actor(self, name: Str, character: Str = "") -> Text {
  @producer.send(Server.cast.add(cast.Details { name, character }))
}

pub fn Unit.add_lines(self, scene_id: Str, actor_id: Str, numbers: Str, words: Str = "") {
  @producer.send(Server.lines.add(scene_id, actor_id, numbers, words))
}

pub fn Unit.lines_of(self, scene_id: Str) -> List<ScriptLine> {
  @crew.send(Server.lines.of_scene(scene_id))
}

pub fn Unit.add_drive(self, label: Str, kept_by: Str = "") -> Text {
  @crew.send(Server.drives.add(drives.Details { label, kept_by }))
}

pub fn Unit.drive(self, id: Str) -> ListedDrive {
  @crew.send(Server.drives.list()).first_where(drive => drive.id == id) else never
}

// The call that reports a drive as it is now, to send at once or later.
pub fn Unit.reporting(self, id: Str, is_lost: Bool) -> ExportCall<()> {
  shown = @crew.send(Server.drives.holdings()).first_where(it => it.drive.id == id) else never
  Server.drives.set_lost(Seen.of(shown.drive), shown.revision, is_lost)
}

pub fn Unit.set_lost(self, id: Str, is_lost: Bool) { @crew.send(@reporting(id, is_lost)) }

// Scene 4, in which Ngozi has lines 1 and 3 and Emeka has line 2, and two drives. The texts are
// ids.
pub data Shoot { unit: Unit, scene: Text, ngozi: Text, emeka: Text, red: Text, blue: Text }

pub fn Shoot.new() -> Shoot {
  unit = Unit()
  scene = unit.add_scene("4", heading: "EXT. MARKET")
  (ngozi, emeka) = (unit.add_actor("Ngozi", character: "Amara"), unit.add_actor("Emeka"))
  unit.add_lines(scene, ngozi, "1", words: "Who is there?")
  unit.add_lines(scene, emeka, "2", words: "It's only me.")
  unit.add_lines(scene, ngozi, "3")
  (red, blue) = (unit.add_drive("Red"), unit.add_drive("Blue"))
  Shoot { unit, scene, ngozi, emeka, red, blue }
}

fn one_line() -> Shoot {
  unit = Unit()
  shoot = Shoot {
    unit,
    scene: unit.add_scene("4"),
    ngozi: unit.add_actor("Ngozi", character: "Amara"),
    emeka: unit.add_actor("Emeka", character: "Obi"),
    red: unit.add_drive("Red"),
    blue: unit.add_drive("Blue"),
  }

  unit.add_lines(shoot.scene, shoot.ngozi, "1", words: "Who is there?")
  shoot
}

// Ngozi's only line is in take 4/1/1, which is accepted but only on Red. Returns its id too.
pub fn one_take() -> (Shoot, Text) {
  shoot = one_line()
  take_id = shoot.log([1], [shoot.red])
  shoot.accept(take_id)
  (shoot, take_id)
}

// Ngozi has line 1 and Emeka line 2. Take 4/1/1 has both, is on both drives, and isn't judged yet.
pub fn two_hander() -> (Shoot, Text) {
  shoot = one_line()
  shoot.unit.add_lines(shoot.scene, shoot.emeka, "2")
  (shoot, shoot.log([1, 2], [shoot.red, shoot.blue]))
}

// The same, with both of its tracks accepted.
pub fn accepted_two_hander() -> (Shoot, Text) {
  (shoot, take_id) = two_hander()
  shoot.accept(take_id)
  (shoot, take_id)
}

// The same, with both actors released too.
pub fn released_two_hander() -> (Shoot, Text) {
  (shoot, take_id) = accepted_two_hander()
  shoot.release_both()
  (shoot, take_id)
}

// The address of every screen that's `in Shell`. The Shoot's scene has to have a take.
pub fn Shoot.crew_screens(self) -> List<Text> {
  take_id = copy @unit.crew.send(Server.take_cards.of_scene(@scene))[0].id
  paths = """
    / /schedule /scenes /takes /review /drives /activity /people /account
    /cast/{@ngozi} /cast/{@emeka} /scenes/{@scene} /takes/{take_id}
    """

  paths.words().list().map(path => Text(path))
}

// Invites an actor, and links their account to this member of the cast.
pub fn Shoot.account_of(self, name: Str, actor_id: Str) -> TestClient {
  (actor, user_id) = invited(name)
  @unit.producer.send(Server.own_part.link(user_id, actor_id))
  actor
}

// ## Lines
// These name a line by its number in the Shoot's scene.

pub fn Shoot.in_scene(self, scene_id: Str) -> Shoot { Shoot { ..self, scene: scene_id } }

pub fn Shoot.line(self, number: Int) -> ScriptLine {
  @unit.lines_of(@scene).first_where(it => it.details.number == number) else fail calls.not_found()
}

pub fn Shoot.edit_line(self, number: Int, is_correction: Bool, make_edit: fn(edit lines.Details)) {
  ScriptLine { id, details, .. } = @line(number)
  var edited = copy details
  make_edit(edit edited)
  _ = @unit.producer.send(Server.lines.update(id, Edit.of(details, edited), is_correction))
}

// The call that cuts a line as it is now, to send at once or later.
pub fn Shoot.cutting(self, number: Int) -> ExportCall<()> {
  ScriptLine { id, details, .. } = @line(number)
  Server.lines.cut(Seen.of([ListedLine { id, details }]))
}

pub fn Shoot.cut(self, number: Int) { @unit.producer.send(@cutting(number)) }

pub fn Shoot.line_ids(self, numbers: [Int]) -> List<Text> {
  script = @unit.lines_of(@scene)
  numbers.map(number => (script.first_where(line => line.details.number == number) else never).id)
}

// ## Takes

// Logs the next take of shot 1, and returns its id.
pub fn Shoot.log(
  self,
  numbers: [Int],
  drive_ids: List<Text>,
  recording: Recording = :both,
) -> Text {
  number = @unit.crew.send(Server.take_cards.of_scene(@scene)).size + 1
  details = takes.Details { shot: 1, number, recording, line_ids: @line_ids(numbers), note: "" }
  @unit.crew.send(Server.takes.log(@scene, details, drive_ids))
}

pub fn Shoot.card(self, id: Str) -> TakeCard { @unit.crew.send(Server.take_cards.one(id)) }

// The call that deletes a take as it is now, to send at once or later.
pub fn Shoot.deleting(self, id: Str) -> ExportCall<()> {
  Server.takes.delete(Seen.of(ListedTake { id, details: @card(id).details }))
}

pub fn Shoot.delete(self, id: Str) { @unit.crew.send(@deleting(id)) }

// The call that copies these takes as they are now, to send at once or later.
pub fn Shoot.copying(self, take_ids: List<Text>, drive_id: Str) -> ExportCall<()> {
  seen = take_ids.map(take_id => SeenCopy {
    take_id,
    revision: @card(take_id).copy_revisions.get(drive_id) else 0,
  })

  Server.copies.add(seen, drive_id)
}

pub fn Shoot.add_copy(self, take_id: Str, drive_id: Str) {
  @unit.crew.send(@copying([take_id], drive_id))
}

pub fn Shoot.remove_copy(self, take_id: Str, drive_id: Str) {
  @unit.crew.send(Server.copies.remove(take_id, drive_id))
}

// The call that judges a take as it is now, to send at once or later.
pub fn Shoot.judging(
  self,
  take_id: Str,
  track: Track,
  verdict: Verdict?,
  reason: Str = "",
) -> ExportCall<()> {
  card = @card(take_id)
  subject = Subject { take_id, track, details: card.details, ruling: card.ruling(track) }
  revision = track.pick(card.picture_revision, card.sound_revision)
  Server.judging.judge(Seen.of(subject), revision, verdict, reason)
}

pub fn Shoot.judge(self, take_id: Str, track: Track, verdict: Verdict?, reason: Str = "") {
  @unit.director.send(@judging(take_id, track, verdict, reason: reason))
}

pub fn Shoot.accept(self, take_id: Str) {
  for track in Track.all { @judge(take_id, track, :accepted) }
}

// Logs a take of these lines that's on both drives, and accepts it.
pub fn Shoot.cover(self, numbers: [Int]) -> Text {
  id = @log(numbers, [@red, @blue])
  @accept(id)
  id
}

// ## Releases

pub fn Shoot.release(self, actor_id: Str) -> Release {
  @unit.crew.send(Server.releases.one(actor_id))
}

pub fn Shoot.terms(self, actor_id: Str) -> Seen<Terms> { Seen.of(@release(actor_id).terms) }

pub fn Shoot.sign(self, actor_id: Str) {
  @unit.producer.send(Server.releases.sign(@terms(actor_id)))
}

pub fn Shoot.release_both(self) {
  for actor_id in [@ngozi, @emeka] { @sign(actor_id) }
}

pub fn Shoot.withdraw(self, actor_id: Str) {
  @unit.producer.send(Server.releases.withdraw(@terms(actor_id)))
}

// Ngozi's stage, and Emeka's.
pub fn Shoot.stages(self) -> (Stage, Stage) { (@release(@ngozi).stage, @release(@emeka).stage) }

// ## The schedule
// These name a day by its date in January 2027.

pub fn january(day: Int) -> Date { Date.of(2027, 1, day) else never }

pub fn Shoot.calendar(self) -> Calendar { @unit.crew.send(Server.schedule.calendar()) }

pub fn Shoot.day(self, day: Int) -> ListedDay {
  @calendar().days.first_where(it => it.date == january(day)) else fail calls.not_found()
}

pub fn Shoot.add_day(self, day: Int, scene_ids: List<Text> = []) {
  _ = @unit.producer.send(Server.schedule.add(january(day)))
  @put_on(day, scene_ids)
}

pub fn Shoot.redate(self, from: Int, to: Int) {
  change = Edit.of(january(from), january(to))
  _ = @unit.producer.send(Server.schedule.redate(@day(from).id, change))
}

pub fn Shoot.remove_day(self, day: Int) {
  @unit.producer.send(Server.schedule.remove(Seen.of(@day(day))))
}

pub fn Shoot.put_on(self, day: Int, scene_ids: List<Text>) {
  @unit.producer.send(Server.schedule.add_scenes(Seen.of(@day(day)), scene_ids))
}

pub fn Shoot.take_off(self, day: Int, scene_id: Str) {
  @unit.producer.send(Server.schedule.remove_scene(Seen.of(@day(day)), scene_id))
}

// The call that makes a day current from the schedule as it is now, to send at once or later.
pub fn Shoot.making_current(self, day: Int?) -> ExportCall<()> {
  choice = Choice { day: day.map(it => @day(it)), revision: @calendar().revision }
  Server.schedule.make_current(Seen.of(choice))
}

pub fn Shoot.make_current(self, day: Int?) { @unit.producer.send(@making_current(day)) }

// ## Sign-outs

pub fn Shoot.sheet(self, actor_id: Str) -> Sheet { @unit.crew.send(Server.sign_outs.one(actor_id)) }

// The calls that sign an actor out and withdraw that, from their screen as it is now.
pub fn Shoot.signing_out(self, actor_id: Str) -> ExportCall<()> {
  Server.sign_outs.sign(Seen.of(@sheet(actor_id).terms))
}

pub fn Shoot.withdrawing_sign_out(self, actor_id: Str) -> ExportCall<()> {
  Server.sign_outs.withdraw(Seen.of(@sheet(actor_id).terms.basis))
}

pub fn Shoot.sign_out(self, actor_id: Str) { @unit.producer.send(@signing_out(actor_id)) }

pub fn Shoot.day_stage(self, actor_id: Str) -> DayStage? { @sheet(actor_id).today?.stage }

// ## The activity

// The newest entries in the activity, newest first.
pub fn Shoot.latest(self, count: Size) -> List<Text> {
  entries = @unit.crew.send(Server.activity.newest(none)).entries
  entries[..count].map(entry => "{entry.byline.name} {entry.what}")
}
