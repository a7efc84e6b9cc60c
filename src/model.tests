// Plays generated days on set against the real server, and against a slow, plain model of the
// brief.
import server/scenarios
import ../share/tracks { Track, Verdict }
import ./board
import ./copies
import ./main { play }
import ./on_set { Shoot }

// One of three lines, drives or takes. Ngozi speaks lines 0 and 2, and Emeka speaks line 1.
type Pick = Int where 0 <= it <= 2

type Move =
  | judge(Pick, Track, Verdict?)
  | set_copy(Pick, Pick, Bool)
  | set_lost(Pick, Bool)
  | sign(Bool)

data ModelTake { lines: List<Int>, drives: Set<Int>, accepted: Set<Track> }
data Model { takes: List<ModelTake>, lost: Set<Int> = Set(), signed: Set<Bool> = Set() }

fn Model.is_covered(self, line: Int) -> Bool {
  Track.all.all(track => @takes.any(it => {
    working = [0, 1, 2].count(drive => it.drives.has(drive) and not @lost.has(drive))
    it.lines.has(line) and it.accepted.has(track) and working >= 2
  }))
}

fn Model.covered_count(self, is_ngozi: Bool) -> Int {
  [0, 1, 2].count(line => (line != 1) == is_ngozi and @is_covered(line))
}

fn Model.can_go(self, is_ngozi: Bool) -> Bool {
  @covered_count(is_ngozi) == if is_ngozi { 2 } else { 1 }
}

fn set<T: Key + Owned + Copy>(edit members: Set<T>, member: T, is_in: Bool) {
  if is_in { _ = members.add(member) } else { _ = members.swap_remove(member) }
}

// Returns whether the move is allowed.
fn Model.apply(edit self, move: Move) -> Bool {
  match move {
    :judge(at, track, verdict) => set(edit @takes[at].accepted, track, verdict == :accepted)
    :set_copy(_, drive, true) if @lost.has(drive) => return false
    :set_copy(at, drive, is_there) => set(edit @takes[at].drives, drive, is_there)
    :set_lost(drive, is_lost) => set(edit @lost, drive, is_lost)
    :sign(who) if @signed.has(who) or not @can_go(who) => return false
    :sign(who) => set(edit @signed, who, true)
  }

  for who in [true, false] {
    if not @can_go(who) { set(edit @signed, who, false) }
  }

  true
}

fn send(shoot: Shoot, take_ids: [Text], drive_ids: [Text], move: Move) {
  crew = shoot.unit.crew
  match move {
    :judge(at, track, verdict) => shoot.judge(take_ids[at], track, verdict)
    :set_copy(at, drive, true) => crew.send(Server.copies.add([take_ids[at]], drive_ids[drive]))
    :set_copy(at, drive, false) => crew.send(Server.copies.remove(take_ids[at], drive_ids[drive]))
    :set_lost(drive, is_lost) => shoot.unit.set_lost(drive_ids[drive], is_lost)
    :sign(is_ngozi) => shoot.sign(if is_ngozi { shoot.ngozi } else { shoot.emeka })
  }
}

test "the board agrees with a plain model after every move" (moves: [Move; 24]) with scenarios {
  set_time_limit(10m)
  play(() => {
    shoot = Shoot()
    drive_ids = [shoot.red, shoot.blue, shoot.unit.add_drive("Teal")]
    var model = Model { takes: [] }, take_ids = List<Text>()
    lines_in_takes: List<List<Int>> = [[0, 1, 2], [0, 1], [2]]
    for lines in lines_in_takes {
      take_ids.push(shoot.cover(lines.map(line => line + 1)))
      model.takes.push(ModelTake { lines, drives: Set.of([0, 1]), accepted: Set.of(Track.all) })
    }

    for move in moves {
      is_refused = send(shoot, take_ids, drive_ids, move) fails _
      expect model.apply(move) == not is_refused

      :everyone(standings) = shoot.unit.producer.send(Server.board.home()) else never
      for standing in standings {
        who = standing.actor.id == shoot.ngozi
        expect standing.covered_count == model.covered_count(who)
        expect (standing.stage is :released) == model.signed.has(who)
        expect (standing.stage is :needed) == not model.can_go(who)
      }
    }
  })
}
