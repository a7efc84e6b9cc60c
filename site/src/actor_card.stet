// One actor on the board: their release, or the lines that are keeping them.
import avatar { Avatar }
import icons { Icon }
import widgets/relative_time { RelativeTime }
import ../../src/board { Standing, Wait }
import ../../src/releases { Step }

const scenes_shown = 3

pub view ActorCard(standing: Standing, may_sign: Bool) {
  live actor = standing.actor

  <li class="card stack actor {standing.stage.name}" aria-label={@actor.details.name}>
    <div class="card-head">
      <Avatar name={@actor.details.name}/>
      <div>
        <h3><a href="/cast/{@actor.id}">{@actor.details.name}</a></h3>
        if not @actor.details.character.is_blank() {
          <small class="muted">"as {@actor.details.character}"</small>
        }
      </div>
      if standing.line_count > 0 {
        <span class="tally">"{standing.covered_count} of {standing.line_count}"</span>
      }
    </div>
    if standing.line_count > 0 { <CoverageBar standing={standing}/> }
    if standing.last_step is some(step) { <LastStep step={step}/> }
    for wait in standing.waits { <WaitRow wait={wait}/> }
    match standing.stage {
      :no_lines => <p class="muted">"No lines have been listed yet."</p>
      :ready if may_sign => <a class="button primary" href="/cast/{@actor.id}">
        <Icon name={icons.signature}/>"Review and sign"
      </a>
      :ready => <p class="muted">"Every line is covered. The producer has yet to sign."</p>
      else => {}
    }
  </li>
}

view CoverageBar(standing: Standing) {
  <div
    class="bar"
    role="img"
    aria-label="{standing.covered_count} of {standing.line_count} lines covered"
  >
    if standing.covered_count > 0 {
      <span class="usable" style.flex-grow="{standing.covered_count}"></span>
    }
    for wait in standing.waits.reversed() {
      <span class={wait.progress.name} style.flex-grow="{wait.count}"></span>
    }
  </div>
}

pub view LastStep(step: Step) {
  live who = step.byline.name

  <p class="last-step" class.reopened={step.step is :reopened(_)}>
    match step.step {
      :signed => "Signed by {@who}, "
      :withdrawn => "Withdrawn by {@who}, "
      :reopened(cause) => "Reopened when {@who} {cause}, "
    }
    <RelativeTime at={step.byline.at} is_past={true}/>
  </p>
}

view WaitRow(wait: Wait) {
  <div class="wait {wait.progress.name}">
    <b>"{wait.count} {wait.progress.label.lower_ascii()}"</b>
    <ul>
      for i, place in wait.scenes if i < scenes_shown {
        <li><a href="/scenes/{place.scene_id}">"Scene {place.scene}"</a> ", {place.numbers}"</li>
      }
      if wait.scenes.size > scenes_shown {
        <li class="muted">
          "and {(wait.scenes.size - scenes_shown).with_noun("more scene", "more scenes")}"
        </li>
      }
    </ul>
  </div>
}
