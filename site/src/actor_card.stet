// One actor on the board: their release, or the lines that are keeping them.
import avatar { Avatar }
import icons { Icon }
import ../../src/board { Standing }
import ./last_step { LastStep }
import ./wait_rows { TodayRows, WaitRow }

pub view ActorCard(standing: Standing, may_sign: Bool) {
  live actor = standing.actor

  <li class="card stack actor {standing.stage.name}" aria-label={@actor.details.name}>
    <div class="card-head">
      <Avatar name={@actor.details.name}/>
      <div>
        <h3><a href="/cast/{@actor.id}">{@actor.details.name}</a></h3>
        if not @actor.details.character.is_blank() {
          <small class="muted">"as {@actor.details.character}"</small>
        }
      </div>
      if standing.line_count > 0 {
        <span class="tally">"{standing.covered_count} of {standing.line_count}"</span>
      }
    </div>
    if standing.line_count > 0 { <CoverageBar standing={standing}/> }
    if standing.today is some(today) {
      if standing.last_step is some(step) { <LastStep step={step} of={:release}/> }
      if today.sign_out is some(step) { <LastStep step={step} of={:sign_out}/> }
      <TodayRows today={today}/>
    } else {
      if standing.last_step is some(step) { <LastStep step={step}/> }
      for wait in standing.waits { <WaitRow wait={wait}/> }
    }
    match standing.stage {
      :no_lines => <p class="muted">"No lines have been listed yet."</p>
      :ready if may_sign => <a class="button primary" href="/cast/{@actor.id}">
        <Icon name={icons.signature}/>"Review and sign"
      </a>
      :ready => <p class="muted">"Every line is covered. The producer has yet to sign."</p>
      :needed if may_sign and standing.today?.stage == :ready_to_sign_out => <a
        class="button primary"
        href="/cast/{@actor.id}"
      >
        <Icon name={icons.moon}/>"Review and sign out"
      </a>
      else => {}
    }
  </li>
}

view CoverageBar(standing: Standing) {
  <div
    class="bar"
    role="img"
    aria-label="{standing.covered_count} of {standing.line_count} lines covered"
  >
    if standing.covered_count > 0 {
      <span class="usable" style.flex-grow="{standing.covered_count}"></span>
    }
    for wait in standing.waits.reversed() {
      <span class={wait.progress.name} style.flex-grow="{wait.count}"></span>
    }
  </div>
}
