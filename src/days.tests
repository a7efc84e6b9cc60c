// Plays days on set against the real server and against model.tests, and compares what everyone is
// shown after each move.
import calls { Edit, Seen }
import server/scenarios { TestClient }
import ../share/progress { Progress }
import ./board { Standing }
import ./copies
import ./drives
import ./lines { ScriptLine }
import ./main { play }
import ./model { LineNumber, Model, ModelLine, Move, StepKind, TakeAge, Who }
import ./on_set { Shoot }
import ./own_part
import ./people { invited }
import ./releases { Stage }
import ./take_cards { TakeCard }
import ./takes
import ./warnings { Loss }
import ./film

with scenarios

// `phones` are the actors' own accounts, in Who's order.
data Day {
  shoot: Shoot,
  drive_ids: List<Text>,
  phones: List<TestClient>,
  model: Model,
  turn: Int = 0,
}

// Three takes overlap, each on two drives and accepted, and both actors are released.
fn Day.new() -> Day {
  shoot = Shoot()
  var day = Day {
    shoot,
    drive_ids: [shoot.red, shoot.blue, shoot.unit.add_drive("Teal")],
    phones: [],
    model: Model { lines: Map() },
  }

  day.model.lines[1] = ModelLine { speaker: :ngozi, words: "Who is there?" }
  day.model.lines[2] = ModelLine { speaker: :emeka, words: "It's only me." }
  day.model.lines[3] = ModelLine { speaker: :ngozi, words: "" }
  for who in Who.all {
    (phone, user_id) = invited(who.name)
    shoot.unit.producer.send(Server.own_part.link(user_id, day.id_of(who)))
    day.phones.push(phone)
  }

  day.shoot_well([1, 2, 3])
  day.shoot_well([1, 2])
  day.shoot_well([3])
  for who in Who.all { expect day.make(:sign(who)) }
  day
}

fn Day.id_of(self, who: Who) -> Text {
  if who is :ngozi { @shoot.ngozi } else { @shoot.emeka }
}

fn Day.shoot_well(edit self, numbers: List<LineNumber>) {
  working = [0, 1, 2].filter(drive => not @model.lost.has(drive))
  _ = @make(:log(numbers, :both, working[..min(2, working.size)].map(it => model.DriveIndex(it))))
  _ = (@make(:judge(0, :picture, :accepted)), @make(:judge(0, :sound, :accepted)))
}

// Returns whether the move was allowed.
fn Day.make(edit self, move: Move) -> Bool {
  @turn += 1
  (warned, known_steps) = (@warning_before(move), @model.steps.size)
  is_allowed = @model.apply(move, @fresh_text())
  @send(move) catch refusal {
    // Any other kind, as for a broken rule, would be the server's own fault.
    expect not is_allowed and refusal.kind is :invalid | :not_found
    return false
  }

  expect is_allowed
  if warned is some(names) {
    reopened = @model.steps[known_steps..].map(step => Text(step.0.name))
    expect names.map(name => name.lower_ascii()) == reopened.sorted()
  }

  true
}

fn Day.fresh_text(self) -> Text { "Turn {@turn}" }

// ## Sending a move

fn Day.send(self, move: Move) {
  (shoot, producer, crew) = (@shoot, @shoot.unit.producer, @shoot.unit.crew)
  match move {
    :add_line(number, who) => shoot.unit.add_lines(shoot.scene, @id_of(who), "{number}")
    :reword(number, is_correction) =>
      @edit_line(number, is_correction, it => it.words = @fresh_text())
    :recast(number) => @edit_line(number, true, it => {
      it.actor_id = if it.actor_id == shoot.ngozi { shoot.emeka } else { shoot.ngozi }
    })
    :renumber(from, to) => @edit_line(from, false, it => it.number = to)
    :cut(number) => {
      ScriptLine { id, details, .. } = @line(number)
      producer.send(Server.lines.cut(Seen.of([lines.ListedLine { id, details }])))
    }
    :log(numbers, recording, indexes) => {
      details = takes.Details {
        shot: 1,
        number: @turn,
        recording,
        line_ids: @line_ids(numbers),
        note: "",
      }

      _ = crew.send(Server.takes.log(shoot.scene, details, indexes.map(it => @drive_ids[it])))
    }
    :correct(age, numbers, recording) => {
      TakeCard { id, details, .. } = @card(age)
      edited = takes.Details {
        ..details,
        recording,
        line_ids: @line_ids(numbers),
        note: @fresh_text(),
      }

      _ = crew.send(Server.takes.correct(id, Edit.of(details, edited)))
    }
    :delete(age) => {
      TakeCard { id, details, .. } = @card(age)
      crew.send(Server.takes.delete(Seen.of(takes.ListedTake { id, details })))
    }
    :judge(age, track, verdict) => shoot.judge(@card(age).id, track, verdict)
    :set_copy(age, drive, true) => shoot.add_copy(@card(age).id, @drive_ids[drive])
    :set_copy(age, drive, false) =>
      crew.send(Server.copies.remove(@card(age).id, @drive_ids[drive]))
    :set_lost(drive, is_lost) => shoot.unit.set_lost(@drive_ids[drive], is_lost)
    :edit_drive(drive) => {
      saved = shoot.unit.drive(@drive_ids[drive])
      edited = drives.Details { label: @fresh_text(), kept_by: @fresh_text() }
      _ = crew.send(Server.drives.update(saved.id, Edit.of(saved.details, edited)))
    }
    :sign(who) => shoot.sign(@id_of(who))
    :withdraw(who) => producer.send(Server.releases.withdraw(shoot.terms(@id_of(who))))
  }
}

fn Day.line(self, number: Int) -> ScriptLine {
  @shoot.unit.lines_of(@shoot.scene).first_where(it => it.details.number == number)
    else fail calls.not_found()
}

// In the script's order and each once, as the form sends them.
fn Day.line_ids(self, numbers: [LineNumber]) -> List<Text> {
  [1, 2, 3, 4].filter(number => numbers.any(it => it == number)).map(number => @line(number).id)
}

fn Day.card(self, age: TakeAge) -> TakeCard {
  @shoot.unit.crew.send(Server.take_cards.of_scene(@shoot.scene)).reversed().get(age)
    else fail calls.not_found()
}

fn Day.edit_line(self, number: Int, is_correction: Bool, make_edit: fn(edit lines.Details)) {
  line = @line(number)
  var edited = copy line.details
  make_edit(edit edited)
  _ = @shoot.unit.producer.send(
    Server.lines.update(line.id, Edit.of(line.details, edited), is_correction)
  )
}

// Whose releases the page says that this move would reopen, if it's one that the page warns of.
fn Day.warning_before(self, move: Move) -> List<Text>? {
  loss: Loss = match move {
    :judge(age, track, none | some(:rejected)) if age < @model.takes.size =>
      :verdict(@card(age).id, track)
    :set_copy(age, drive, false) if age < @model.takes.size =>
      :one_copy(@card(age).id, @drive_ids[drive])
    :set_lost(drive, true) => :drive(@drive_ids[drive])
    else => return none
  }

  @shoot.unit.crew.send(Server.warnings.reopened_by(loss)).releases
}

// ## Comparing

fn Day.compare(self) {
  producer = @shoot.unit.producer
  :everyone(standings, _) = producer.send(Server.board.home()) else never
  for who in Who.all {
    @compare_standing(who, standings.first_where(it => it.actor.id == @id_of(who)) else never)
    @compare_phone(who)
    expect @shoot.release(@id_of(who)).steps.map(it => kind_of(it.step)) == @model.steps_of(who)
  }

  expect producer.send(Server.board.called_back_count())
    == Who.all.count(who => @is_called_back(who))
}

fn Day.compare_standing(self, who: Who, standing: Standing) {
  progresses = @model.numbers_of(who).map(number => @model.progress(number))
  expect standing.stage == @stage_of(who) and standing.is_called_back == @is_called_back(who)
  expect standing.last_step.map(it => kind_of(it.step)) == @model.steps_of(who).last()
  expect standing.line_count == progresses.size
  for progress in Progress.all {
    waiting = standing.waits.first_where(it => it.progress == progress)?.count else 0
    shown = if progress is :usable { standing.covered_count } else { waiting }
    expect shown == progresses.count(it => it == progress)
  }
}

fn Day.compare_phone(self, who: Who) {
  :own(some(part)) = @phones[Int(who)].send(Server.board.home()) else never
  expect (part.released_at is not none) == @model.is_signed(who)
  expect part.lines.map(line => (line.number, line.words, line.is_covered))
    == @model.numbers_of(who)
      .map(number => (number, @model.line(number).words, @model.progress(number) is :usable))
}

fn Day.stage_of(self, who: Who) -> Stage {
  if @model.is_signed(who) { return :released }
  if @model.numbers_of(who).is_empty() { return :no_lines }
  if @model.is_all_covered(who) { :ready } else { :needed }
}

fn Day.is_called_back(self, who: Who) -> Bool {
  @model.steps_of(who).last() == :reopened and not @model.is_all_covered(who)
}

table kind_of(step: film.ReleaseStep) -> StepKind {
  :signed      => :signed
  :withdrawn   => :withdrawn
  :reopened(_) => :reopened
}

// ## The days

// Moves that are picked at random seldom cover a line, so after each few the crew shoots one
// actor's lines well, and the producer tries to sign.
data Spell { moves: [Move; 6], then_wrap: Who }

test "every screen agrees with a plain model after every move" (spells: [Spell; 4]) {
  set_time_limit(10m)
  play(() => {
    var day = Day()
    for Spell { moves, then_wrap } in spells {
      for move in moves {
        _ = day.make(move)
        day.compare()
      }

      day.shoot_well(day.model.numbers_of(then_wrap).map(it => LineNumber(it)))
      day.compare()
      _ = day.make(:sign(then_wrap))
      day.compare()
    }
  })
}

// Each of these moves is allowed, so a server or a model that refused too much would fail.
const long_day: List<Move> = [
  :cut(2),               // Emeka has no lines, and stays released.
  :add_line(2, :emeka),  // This is a new line, which the first takes don't cover.
  :log([2], :picture_only, [0]),
  :correct(0, [1, 2], :both),
  :judge(0, :picture, :accepted),
  :judge(0, :sound, :accepted),
  :set_copy(0, 2, true),
  :sign(:emeka),
  :set_lost(2, true),
  :edit_drive(2),
  :set_lost(2, false),  // Emeka is ready again, but not released.
  :sign(:emeka),
  :withdraw(:emeka),
  :reword(3, is_correction: false),  // Its words were blank.
  :reword(3, is_correction: true),
  :renumber(3, 4),
  :reword(4, is_correction: false),
  :cut(4),  // Ngozi is ready again, and her release doesn't sign itself.
  :sign(:ngozi),
  :recast(2),
  :recast(2),  // It's Emeka's again, and still has to be shot.
  :log([2], :sound_only, []),
  :delete(0),
]

test "a day with every kind of move" {
  play(() => {
    var day = Day()
    for move in long_day {
      expect day.make(move)
      day.compare()
    }

    expect day.model.steps_of(:ngozi) == [:signed, :reopened, :signed, :reopened]
    expect day.model.steps_of(:emeka)
      == [:signed, :reopened, :signed, :reopened, :signed, :withdrawn]
  })
}
