// One actor on the board: their release, or the lines that are keeping them.
import avatar { Avatar }
import icons { Icon }
import widgets/relative_time { RelativeTime }
import ../../share/dates
import ../../src/activity { ShownStep }
import ../../src/board { Standing }
import ../../src/today { Today }
import ../../src/waits { SceneLines, Wait }

const scenes_shown = 3

pub view ActorCard(standing: Standing, may_sign: Bool) {
  live actor = standing.actor

  <li class="card stack actor {standing.stage.name}" aria-label={@actor.details.name}>
    <div class="card-head">
      <Avatar name={@actor.details.name}/>
      <div>
        <h3><a href="/cast/{@actor.id}">{@actor.details.name}</a></h3>
        if not @actor.details.character.is_blank() {
          <small class="muted">"as {@actor.details.character}"</small>
        }
      </div>
      if standing.line_count > 0 {
        <span class="tally">"{standing.covered_count} of {standing.line_count}"</span>
      }
    </div>
    if standing.line_count > 0 { <CoverageBar standing={standing}/> }
    if standing.today is some(today) {
      if standing.last_step is some(step) { <LastStep step={step} of={:release}/> }
      if today.sign_out is some(step) { <LastStep step={step} of={:sign_out}/> }
      <TodayRows today={today}/>
    } else {
      if standing.last_step is some(step) { <LastStep step={step}/> }
      for wait in standing.waits { <WaitRow wait={wait}/> }
    }
    match standing.stage {
      :no_lines => <p class="muted">"No lines have been listed yet."</p>
      :ready if may_sign => <a class="button primary" href="/cast/{@actor.id}">
        <Icon name={icons.signature}/>"Review and sign"
      </a>
      :ready => <p class="muted">"Every line is covered. The producer has yet to sign."</p>
      :needed if may_sign and standing.today?.stage == :ready_to_sign_out => <a
        class="button primary"
        href="/cast/{@actor.id}"
      >
        <Icon name={icons.moon}/>"Review and sign out"
      </a>
      else => {}
    }
  </li>
}

view CoverageBar(standing: Standing) {
  <div
    class="bar"
    role="img"
    aria-label="{standing.covered_count} of {standing.line_count} lines covered"
  >
    if standing.covered_count > 0 {
      <span class="usable" style.flex-grow="{standing.covered_count}"></span>
    }
    for wait in standing.waits.reversed() {
      <span class={wait.progress.name} style.flex-grow="{wait.count}"></span>
    }
  </div>
}

// What a step is of. It's `unnamed` where it could only be a release's.
pub table Subject | signed: Str      | withdrawn: Str       | reopened: Str {
  unnamed         | "Signed"         | "Withdrawn"          | "Reopened"
  release         | "Release signed" | "Release withdrawn"  | "Release reopened"
  sign_out        | "Signed out"     | "Sign-out withdrawn" | "Sign-out reopened"
}

pub view LastStep(step: ShownStep, of: Subject = :unnamed) {
  live who = step.byline.name

  <p class="last-step" class.reopened={step.step is :reopened(_)}>
    match step.step {
      :signed => "{of.signed} by {@who}, "
      :withdrawn => "{of.withdrawn} by {@who}, "
      :reopened(cause) => "{of.reopened} when {@who} {cause}, "
    }
    <RelativeTime at={step.byline.at} is_past={true}/>
  </p>
}

// Unless it `is_full`, each row lists only its first few scenes.
pub view TodayRows(today: Today, is_full: Bool = false) {
  for wait in today.due { <WaitRow wait={wait} is_full={is_full}/> }
  if today.stage is not :held {
    if not today.carried_over.is_empty() {
      <div class="wait carried-over">
        <b>"Carried over"</b><Places scenes={today.carried_over} is_full={is_full}/>
      </div>
    }
    if today.next_date is some(date) { <p class="next-date">"Next on {dates.describe(date)}"</p> }
  }
}

view WaitRow(wait: Wait, is_full: Bool = false) {
  <div class="wait {wait.progress.name}">
    <b>"{wait.count} {wait.progress.label.lower_ascii()}"</b>
    <Places scenes={wait.scenes} is_full={is_full}/>
  </div>
}

view Places(scenes: List<SceneLines>, is_full: Bool) {
  live shown = if is_full { scenes.size } else { scenes_shown }

  <ul>
    for i, place in scenes if i < @shown {
      <li><a href="/scenes/{place.scene_id}">"Scene {place.scene}"</a> ", {place.numbers}"</li>
    }
    if scenes.size > @shown {
      <li class="muted">"and {(scenes.size - @shown).with_noun("more scene", "more scenes")}"</li>
    }
  </ul>
}
