// The lines that an actor is waiting for, by scene.
import ../../share/dates
import ../../src/today { Today }
import ../../src/waits { SceneLines, Wait }

const scenes_shown = 3

// Unless it `is_full`, each row lists only its first few scenes.
pub view TodayRows(today: Today, is_full: Bool = false) {
  for wait in today.due { <WaitRow wait={wait} is_full={is_full}/> }
  if today.stage is not :held {
    if not today.carried_over.is_empty() {
      <div class="wait carried-over">
        <b>"Carried over"</b><Places scenes={today.carried_over} is_full={is_full}/>
      </div>
    }
    if today.next_date is some(date) { <p class="next-date">"Next on {dates.describe(date)}"</p> }
  }
}

pub view WaitRow(wait: Wait, is_full: Bool = false) {
  <div class="wait {wait.progress.name}">
    <b>"{wait.count} {wait.progress.label.lower_ascii()}"</b>
    <Places scenes={wait.scenes} is_full={is_full}/>
  </div>
}

view Places(scenes: List<SceneLines>, is_full: Bool) {
  live shown = if is_full { scenes.size } else { scenes_shown }

  <ul>
    for i, place in scenes if i < @shown {
      <li><a href="/scenes/{place.scene_id}">"Scene {place.scene}"</a> ", {place.numbers}"</li>
    }
    if scenes.size > @shown {
      <li class="muted">"and {(scenes.size - @shown).with_noun("more scene", "more scenes")}"</li>
    }
  </ul>
}
