// Groups an actor's uncovered lines by what they're waiting for, and by scene.
import ../share/line_numbers
import ../share/progress { Progress }
import ./parts { PartLine }

pub data SceneLines { key scene_id: Text, scene: Text, numbers: Text }

// The lines of an actor's that have come this far and no further.
pub data Wait { key progress: Progress, count: Int, scenes: List<SceneLines> }

pub fn waits_of(lines: [PartLine]) -> List<Wait> {
  Progress.all.filter_map(progress => wait_at(progress, lines))
}

fn wait_at(progress: Progress, part: [PartLine]) -> Wait? {
  waiting = part.filter(line => line.coverage.overall() == progress)
  if progress is :usable or waiting.is_empty() { return none }
  Wait { progress, count: waiting.size, scenes: by_scene(waiting) }
}

pub fn by_scene(lines: [PartLine]) -> List<SceneLines> {
  var scenes = List<SceneLines>()
  for scene_id, scene in Map.of(lines, line => (line.scene_id, line.scene)) {
    numbers = lines.filter(line => line.scene_id == scene_id).map(line => line.number)
    scenes.push(SceneLines { scene_id, scene, numbers: line_numbers.describe(numbers) })
  }

  scenes
}
