// Makes the same moves on the real server and on model.tests, and compares what everyone is shown
// after each.
import calls { Edit }
import server/scenarios { TestClient }
import ../share/progress { Progress }
import ./activity
import ./board { Standing }
import ./day_sheets
import ./drives
import ./due_lines { DayStage }
import ./main { play }
import ./model { LineNumber, Model, ModelLine, Move, Place, Plan, StepKind, TakeAge, Who }
import ./on_set { january, Shoot }
import ./own_part
import ./releases { Stage }
import ./take_cards { TakeCard }
import ./takes
import ./today { Today }
import ./warnings { Loss, Reopened }
import ./film

with scenarios

// A film on the server, and the model that should agree with it. `phones` are the actors' own
// accounts, in Who's order, and `scene_ids` are in Place's.
data Trial {
  shoot: Shoot,
  drive_ids: List<Text>,
  scene_ids: List<Text>,
  phones: List<TestClient>,
  model: Model,
  turn: Int = 0,
}

// Three takes overlap, each on two drives and accepted, and both actors are released.
fn Trial.new() -> Trial {
  shoot = Shoot()
  var trial = Trial {
    shoot,
    drive_ids: [shoot.red, shoot.blue, shoot.unit.add_drive("Teal")],
    scene_ids: [shoot.scene, shoot.unit.add_scene("5"), shoot.unit.add_scene("6")],
    phones: [],
    model: Model { lines: Map() },
  }

  trial.model.lines[1] = ModelLine { speaker: :ngozi, words: "Who is there?" }
  trial.model.lines[2] = ModelLine { speaker: :emeka, words: "It's only me." }
  trial.model.lines[3] = ModelLine { speaker: :ngozi, words: "" }
  trial.phones = Who.all.map(who => shoot.account_of(who.name, trial.id_of(who)))
  trial.shoot_well([1, 2, 3])
  trial.shoot_well([1, 2])
  trial.shoot_well([3])
  for who in Who.all { expect trial.make(:sign(who)) }
  trial
}

fn Trial.id_of(self, who: Who) -> Text {
  if who is :ngozi { @shoot.ngozi } else { @shoot.emeka }
}

fn Trial.shoot_well(edit self, numbers: List<LineNumber>) {
  working = [0, 1, 2].filter(drive => not @model.lost.has(drive))
  _ = @make(:log(numbers, :both, working[..min(2, working.size)].map(it => model.DriveIndex(it))))
  _ = (@make(:judge(0, :picture, :accepted)), @make(:judge(0, :sound, :accepted)))
}

// Returns whether the move was allowed.
fn Trial.make(edit self, move: Move) -> Bool {
  @turn += 1
  (warned, earlier) = (@warning(@loss_in(move)), copy @model)
  is_allowed = @model.apply(move, @fresh_text())
  @check_outcome(is_allowed, warned, earlier, () => @send(move))
}

fn Trial.follow(edit self, plan: Plan) -> Bool {
  (warned, earlier) = (@warning(@loss_in_plan(plan)), copy @model)
  is_allowed = @model.follow(plan)
  @check_outcome(is_allowed, warned, earlier, () => @send_plan(plan))
}

fn Trial.check_outcome(
  self,
  is_allowed: Bool,
  warned: Reopened?,
  earlier: Model,
  send: fn() fails calls.CallError,
) -> Bool {
  send() catch refusal {
    // Any other kind, as for a broken rule, would be the server's own fault.
    expect not is_allowed and refusal.kind is :invalid | :not_found
    return false
  }

  expect is_allowed
  if warned is some(names) {
    reopened = @model.steps[earlier.steps.size..].map(step => Text(step.0.name))
    expect names.releases.map(name => name.lower_ascii()) == reopened.sorted()
    ended = earlier.signed_out.filter(who => not @model.signed_out.has(who))
    expect names.sign_outs.map(name => name.lower_ascii())
      == ended.map(it => Text(it.name)).sorted()
  }

  true
}

fn Trial.fresh_text(self) -> Text { "Turn {@turn}" }

// ## Sending a move

fn Trial.send(self, move: Move) {
  (shoot, producer, crew) = (@shoot, @shoot.unit.producer, @shoot.unit.crew)
  match move {
    :add_line(number, who) => shoot.unit.add_lines(shoot.scene, @id_of(who), "{number}")
    :reword(number, is_correction) =>
      shoot.edit_line(number, is_correction, it => it.words = @fresh_text())
    :recast(number) => shoot.edit_line(number, true, it => {
      it.actor_id = if it.actor_id == shoot.ngozi { shoot.emeka } else { shoot.ngozi }
    })
    :renumber(from, to) => shoot.edit_line(from, false, it => it.number = to)
    :cut(number) => shoot.cut(number)
    :log(numbers, recording, indexes) => {
      details = takes.Details {
        shot: 1,
        number: @turn,
        recording,
        line_ids: @line_ids(numbers),
        note: "",
      }

      _ = crew.send(Server.takes.log(shoot.scene, details, indexes.map(it => @drive_ids[it])))
    }
    :correct(age, numbers, recording) => {
      TakeCard { id, details, .. } = @card(age)
      edited = takes.Details {
        ..details,
        recording,
        line_ids: @line_ids(numbers),
        note: @fresh_text(),
      }

      _ = crew.send(Server.takes.correct(id, Edit.of(details, edited)))
    }
    :delete(age) => shoot.delete(@card(age).id)
    :judge(age, track, verdict) => shoot.judge(@card(age).id, track, verdict)
    :set_copy(age, drive, true) => shoot.add_copy(@card(age).id, @drive_ids[drive])
    :set_copy(age, drive, false) => shoot.remove_copy(@card(age).id, @drive_ids[drive])
    :set_lost(drive, is_lost) => shoot.unit.set_lost(@drive_ids[drive], is_lost)
    :edit_drive(drive) => {
      saved = shoot.unit.drive(@drive_ids[drive])
      edited = drives.Details { label: @fresh_text(), kept_by: @fresh_text() }
      _ = crew.send(Server.drives.update(saved.id, Edit.of(saved.details, edited)))
    }
    :sign(who) => shoot.sign(@id_of(who))
    :withdraw(who) => shoot.withdraw(@id_of(who))
  }
}

// In the script's order and each once, as the form sends them.
fn Trial.line_ids(self, numbers: [LineNumber]) -> List<Text> {
  [1, 2, 3, 4]
    .filter(number => numbers.any(it => it == number))
    .map(number => @shoot.line(number).id)
}

fn Trial.card(self, age: TakeAge) -> TakeCard {
  @shoot.unit.crew.send(Server.take_cards.of_scene(@shoot.scene)).reversed().get(age)
    else fail calls.not_found()
}

fn Trial.send_plan(self, plan: Plan) {
  (shoot, producer) = (@shoot, @shoot.unit.producer)
  match plan {
    :add_day(day) => shoot.add_day(day)
    :redate(from, to) => shoot.redate(from, to)
    :remove_day(day) => shoot.remove_day(day)
    :put_on(place, day) => shoot.put_on(day, [@scene_ids[Int(place)]])
    :take_off(place, day) => shoot.take_off(day, @scene_ids[Int(place)])
    :make_current(day) => shoot.make_current(day.map(it => Int(it)))
    :set_aside(:market, _, _) => fail calls.not_found()
    :set_aside(place, who, true) =>
      shoot.unit.add_lines(@scene_ids[Int(place)], @id_of(who), "{Int(who) + 1}")
    :set_aside(place, who, false) => shoot.in_scene(@scene_ids[Int(place)]).cut(Int(who) + 1)
    :sign_out(who) => shoot.sign_out(@id_of(who))
    :withdraw_sign_out(who) => producer.send(shoot.withdrawing_sign_out(@id_of(who)))
  }
}

// ## Warnings
// A move or a plan has a loss if it's one that the page warns of.

fn Trial.warning(self, loss: Loss?) -> Reopened? {
  @shoot.unit.crew.send(Server.warnings.reopened_by(try loss))
}

fn Trial.loss_in(self, move: Move) -> Loss? {
  match move {
    :judge(age, track, none | some(:rejected)) if age < @model.takes.size =>
      :verdict(@card(age).id, track)
    :set_copy(age, drive, false) if age < @model.takes.size =>
      :one_copy(@card(age).id, @drive_ids[drive])
    :set_lost(drive, true) => :drive(@drive_ids[drive])
    :recast(number) if @model.lines.get(number) is some(line) =>
      :rewrite(@shoot.line(number).id, @id_of(if line.speaker is :ngozi { :emeka } else { :ngozi }))
    else => none
  }
}

fn Trial.loss_in_plan(self, plan: Plan) -> Loss? {
  match plan {
    :redate(from, to) if @model.days.has(from) => :date(@shoot.day(from).id, january(to))
    :remove_day(day) if @model.days.has(day) => :day(@shoot.day(day).id)
    :take_off(place, day) if @model.days.has(day) =>
      :scene_on_day(@scene_ids[Int(place)], @shoot.day(day).id)
    :make_current(day) if day.map(it => Int(it)) != @model.current => :current_day
    else => none
  }
}

// ## Comparing

fn Trial.compare(self) {
  producer = @shoot.unit.producer
  :everyone(standings, date) = producer.send(Server.board.home()) else never
  expect date == @model.current.map(january)
  for who in Who.all {
    @compare_standing(who, standings.first_where(it => it.actor.id == @id_of(who)) else never)
    @compare_phone(who)
    expect @shoot.release(@id_of(who)).steps.map(it => kind_of(it.step)) == @model.steps_of(who)
  }

  expect producer.send(Server.board.called_back_count())
    == Who.all.count(who => @has_flagged_release(who) or @model.flagged.has(who))
}

fn Trial.compare_schedule(self) {
  sheets = @shoot.unit.crew.send(Server.day_sheets.all())
  days = @model.days.keys().sorted()
  expect sheets.days.map(sheet => sheet.day.date) == days.map(january)
  for i, sheet in sheets.days {
    places = Place.all.filter(place => (@model.days.get(days[i]) else never).has(place))
    expect sheet.scenes.map(it => (it.id, it.uncovered_count))
      == places.map(place => (@scene_ids[Int(place)], @model.left_in(place)))

    for who in Who.all {
      part = @model.part(who).filter(line => places.has(line.0))
      left = if part.is_empty() { none } else { some(Int(part.count(it => it.1 is not :usable))) }
      expect sheet.actors.first_where(it => it.id == @id_of(who))?.uncovered_count == left
    }
  }

  expect sheets.need_a_day.map(it => it.id)
    == Place.all.filter(place => @model.needs_a_day(place)).map(place => @scene_ids[Int(place)])

  // The first page has only the newest steps.
  entries = @shoot.unit.crew.send(Server.activity.newest(none)).entries
  for who in Who.all {
    shown = entries.filter_map(it => it.sign_out).filter(it => it.actor_id == @id_of(who))
    steps = @model.sign_out_steps.filter(it => it.0 == who).map(it => it.1).reversed()
    expect steps[..shown.size] == shown.map(it => kind_of(it.step))
    expect @shoot.sheet(@id_of(who)).terms.basis.sign_out_steps == steps.size
  }
}

fn Trial.compare_today(self, who: Who, today: Today?) {
  expect today?.stage == @day_stage_of(who)
  shown = today else return
  for progress in Progress.all {
    expect (shown.due.first_where(it => it.progress == progress)?.count else 0)
      == @model.due(who).count(it => it == progress)
  }

  expect shown.carried_over.map(it => it.scene_id)
    == @model.carried_over(who).map(place => @scene_ids[Int(place)])
  expect shown.next_date == @model.next_day(who).map(january)
  expect (shown.sign_out?.step is some(:reopened(_))) == @model.flagged.has(who)
}

fn Trial.compare_standing(self, who: Who, standing: Standing) {
  progresses = @model.part(who).map(line => line.1)
  @compare_today(who, standing.today)
  expect standing.stage == @stage_of(who) and standing.is_called_back == @has_flagged_release(who)
  expect standing.last_step.map(it => kind_of(it.step)) == @model.steps_of(who).last()
  expect standing.line_count == progresses.size
  for progress in Progress.all {
    waiting = standing.waits.first_where(it => it.progress == progress)?.count else 0
    shown = if progress is :usable { standing.covered_count } else { waiting }
    expect shown == progresses.count(it => it == progress)
  }
}

fn Trial.compare_phone(self, who: Who) {
  :own(some(part)) = @phones[Int(who)].send(Server.board.home()) else never
  expect (part.released_at is not none) == @model.is_signed(who)
  expect part.today == @day_stage_of(who).map(stage => own_part.OwnDay {
    date: january(@model.current else never),
    stage,
    due_count: @model.due(who).size,
    next_date: @model.next_day(who).map(january),
  })

  lists = @model.scene_lists(who)
  expect part.scene_lists.map(list => list.date) == lists.map(list => january(list.0))
  for i, list in part.scene_lists {
    expect list.scenes.map(it => (it.id, it.uncovered_count))
      == lists[i].1.map(((place, left)) => (@scene_ids[Int(place)], left))
  }

  expect part.lines.size == @model.part(who).size
  expect part.lines
      .filter(line => line.scene == "4")
      .map(line => (line.number, line.words, line.is_covered))
    == @model.numbers_of(who)
      .map(number => (number, @model.line(number).words, @model.progress(number) is :usable))
}

fn Trial.stage_of(self, who: Who) -> Stage {
  if @model.is_signed(who) { return :released }
  if @model.part(who).is_empty() { return :no_lines }
  if @model.is_all_covered(who) { :ready } else { :needed }
}

fn Trial.day_stage_of(self, who: Who) -> DayStage? {
  if @model.signed_out.has(who) { return :signed_out }
  if @model.current is none or @stage_of(who) is :released | :no_lines { return none }
  if not @model.due(who).is_empty() { return :held }
  if @model.is_all_covered(who) { return :ready_for_release }
  if @model.is_called(who) { :ready_to_sign_out } else { :not_called }
}

fn Trial.has_flagged_release(self, who: Who) -> Bool {
  @model.steps_of(who).last() == :reopened and not @model.is_all_covered(who)
}

table kind_of(step: film.Step) -> StepKind {
  :signed      => :signed
  :withdrawn   => :withdrawn
  :reopened(_) => :reopened
}

// ## Trials

// Moves that are picked at random seldom cover a line, so after each few the crew shoots one
// actor's lines well, and the producer tries to sign.
data Spell { moves: [Move; 6], then_wrap: Who }

test "every screen agrees with a plain model after every move" (spells: [Spell; 4]) {
  set_time_limit(10m)
  play(() => {
    var trial = Trial()
    for Spell { moves, then_wrap } in spells {
      for move in moves {
        _ = trial.make(move)
        trial.compare()
      }

      trial.shoot_well(trial.model.numbers_of(then_wrap).map(it => LineNumber(it)))
      trial.compare()
      _ = trial.make(:sign(then_wrap))
      trial.compare()
    }
  })
}

// Each of these moves is allowed, so a server or a model that refused too much would fail.
const every_move: List<Move> = [
  :cut(2),               // Emeka has no lines, and stays released.
  :add_line(2, :emeka),  // This is a new line, which the first takes don't cover.
  :log([2], :picture_only, [0]),
  :correct(0, [1, 2], :both),
  :judge(0, :picture, :accepted),
  :judge(0, :sound, :accepted),
  :set_copy(0, 2, true),
  :sign(:emeka),
  :set_lost(2, true),
  :edit_drive(2),
  :set_lost(2, false),  // Emeka is ready again, but not released.
  :sign(:emeka),
  :withdraw(:emeka),
  :reword(3, is_correction: false),  // Its words were blank.
  :reword(3, is_correction: true),
  :renumber(3, 4),
  :reword(4, is_correction: false),
  :cut(4),  // Ngozi is ready again, and her release doesn't sign itself.
  :sign(:ngozi),
  :recast(2),
  :recast(2),  // It's Emeka's again, and still has to be shot.
  :log([2], :sound_only, []),
  :delete(0),
]

test "a trial with every kind of move" {
  play(() => {
    var trial = Trial()
    for move in every_move {
      expect trial.make(move)
      trial.compare()
    }

    expect trial.model.steps_of(:ngozi) == [:signed, :reopened, :signed, :reopened]
    expect trial.model.steps_of(:emeka)
      == [:signed, :reopened, :signed, :reopened, :signed, :withdrawn]
  })
}

// ## Trials with a schedule

// The market is on the 11th, which is current. Each actor has an aside on a later day, and is
// signed out.
fn scheduled_trial() -> Trial {
  var trial = Trial()
  opening: List<Plan> = [
    :add_day(11), :add_day(12), :add_day(13),
    :put_on(:market, 11), :put_on(:bus, 12), :put_on(:parlor, 13), :make_current(11),
    :set_aside(:parlor, :ngozi, true), :set_aside(:bus, :emeka, true),
    :sign_out(:ngozi), :sign_out(:emeka),
  ]

  for plan in opening { expect trial.follow(plan) }
  trial
}

// Drawn plans seldom leave anyone free to go. So after each few, the producer puts what's left on
// the last day, tries to make an earlier one current if she has to, and tries to sign both out.
data Shift { steps: [(Move, Plan, Plan); 2], restart_on: model.DayNumber }

test "every screen agrees with the model after every move and every plan" (shifts: [Shift; 4]) {
  set_time_limit(10m)
  play(() => {
    var trial = scheduled_trial()
    for Shift { steps, restart_on } in shifts {
      for (move, first, second) in steps {
        _ = trial.make(move)
        trial.compare()
        for plan in [first, second] {
          _ = trial.follow(plan)
          trial.compare()
        }

        trial.compare_schedule()
      }

      _ = trial.follow(:add_day(14))
      if trial.model.current is none | some(14) { _ = trial.follow(:make_current(restart_on)) }
      for place in Place.all {
        if trial.model.left_in(place) > 0 { _ = trial.follow(:put_on(place, 14)) }
      }

      trial.compare()
      for who in Who.all { _ = trial.follow(:sign_out(who)) }
      trial.compare()
    }
  })
}

test "a trial with every kind of plan" {
  play(() => {
    var trial = scheduled_trial()
    plans: List<Plan> = [
      :withdraw_sign_out(:emeka),
      :redate(13, 14),
      :take_off(:parlor, 14),  // This reopens Ngozi's.
      :put_on(:parlor, 12),
      :put_on(:parlor, 11),  // Her aside is carried over.
      :sign_out(:ngozi),
      :remove_day(12),
      :set_aside(:bus, :emeka, false),
      :sign_out(:emeka),
      :make_current(14),
      :make_current(none),
    ]

    for plan in plans {
      expect trial.follow(plan)
      trial.compare()
      trial.compare_schedule()
    }

    expect trial.model.sign_out_steps.filter(it => it.0 is :ngozi).map(it => it.1)
      == [:signed, :reopened, :signed, :reopened]
  })
}
