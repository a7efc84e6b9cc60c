// The first screen, which says who is clear to wrap.
import icons { Icon }
import time { Date }
import ../../share/dates
import ../../share/progress { Progress }
import ../../src/account { Me }
import ../../src/board { Standing }
import ./actor_card { ActorCard }
import ./cast_forms { NewActorDialog }
import ./film_title { FilmTitle }
import ./own_part_view { OwnPartView }
import ./shell { Shell }

// The board's sections, in order. Those who have to stay are on the left.
table Group             | title: Str                | is_left: Bool {
  flagged_release       | "Release reopened"        | true
  held_flagged_sign_out | "Held: sign-out reopened" | true
  held_flagged_release  | "Held: release reopened"  | true
  held                  | "Held"                    | true
  needed                | "Still needed"            | true
  ready                 | "Ready to sign"           | false
  ready_for_release     | "Ready for their release" | false
  ready_to_sign_out     | "Ready to sign out"       | false
  signed_out            | "Signed out"              | false
  not_called            | "Not called"              | false
  released              | "Clear to go home"        | false
}

fn group_of(standing: Standing) -> Group {
  if standing.today is some(today) {
    return match today.stage {
      :signed_out => :signed_out
      :held if today.sign_out is not none => :held_flagged_sign_out
      :held if standing.is_called_back => :held_flagged_release
      :held => :held
      :ready_for_release => :ready_for_release
      :ready_to_sign_out => :ready_to_sign_out
      :not_called => :not_called
    }
  }

  match standing.stage {
    :released => :released
    :ready => :ready
    :needed if standing.is_called_back => :flagged_release
    :needed | :no_lines => :needed
  }
}

view HomeScreen() at "/" in Shell {
  live me = await Server.account.me()
  live home = await Server.board.home()

  match @home {
    :everyone(standings, date) => <Board standings={standings} current_date={date} me={@me}/>
    :own(part) => <OwnPartView part={part}/>
  }
}

view Board(standings: List<Standing>, current_date: Date?, me: Me) {
  live may_sign = me.rights.has(:sign)
  var is_adding = false

  <title>"Who can wrap"</title>
  <main class="flow">
    <header>
      <hgroup><h1>"Who can wrap"</h1><FilmTitle may_plan={me.rights.has(:plan)}/></hgroup>
      <a class="button ghost" href="/activity"><Icon name={icons.history}/>"Activity"</a>
      if me.rights.has(:plan) {
        <button on.click={@is_adding = true}><Icon name={icons.plus}/>"Add an actor"</button>
      }
    </header>
    if current_date is some(date) {
      <p class="current-day">
        <Icon name={icons.calendar_days}/>
        <span>"The current day is " <a href="/schedule">{dates.describe(date)}</a> "."</span>
      </p>
    }
    if standings.all(standing => standing.stage is :no_lines) {
      <FirstSteps may_plan={me.rights.has(:plan)}/>
    } else {
      <Totals standings={standings}/>
    }
    <div class="board">
      for is_left in [true, false] {
        <div>
          for group in Group.all if group.is_left == is_left {
            <Section group={group} standings={standings} may_sign={@may_sign}/>
          }
        </div>
      }
    </div>
  </main>
  if @is_adding { <NewActorDialog on.close={@is_adding = false}/> }
}

view Totals(standings: List<Standing>) {
  live waits = standings.flat_map(standing => standing.waits)

  <dl class="stats clapper dark">
    <div>
      <dt>"Actors released"</dt>
      <dd>"{standings.count(it => it.stage is :released)} of {standings.size}"</dd>
    </div>
    <div>
      <dt>"Lines covered"</dt>
      <dd>"{standings.sum(it => it.covered_count)} of {standings.sum(it => it.line_count)}"</dd>
    </div>
    for progress in Progress.all if progress is not :usable {
      <div class={progress.name}>
        <dt>{progress.label}</dt>
        <dd>{@waits.filter(wait => wait.progress == progress).sum(wait => wait.count)}</dd>
      </div>
    }
  </dl>
}

// Those who are nearest to going home come first.
view Section(group: Group, standings: List<Standing>, may_sign: Bool) {
  live members = standings
    .filter(standing => group_of(standing) == group)
    .sorted_by(
      standing => (standing.stage is :no_lines, standing.line_count - standing.covered_count)
    )

  if not @members.is_empty() {
    <section class="group-{group.name}" aria-label={group.title}>
      <h2>{group.title}</h2>
      <ul class="cards">
        for standing in @members key standing.actor.id {
          <ActorCard standing={standing} may_sign={may_sign}/>
        }
      </ul>
    </section>
  }
}

view FirstSteps(may_plan: Bool) {
  if may_plan {
    <div class="card stack clapper">
      <h2>"Before the first take"</h2>
      <ol class="first-steps">
        <li>
          <a href="/account">"Give your name"</a> ", which goes on each release that you sign."
        </li>
        <li>"Add each actor who has lines."</li>
        <li><a href="/scenes">"List the scenes"</a> ", and who speaks each numbered line."</li>
        <li><a href="/people">"Invite the director"</a> " and the crew."</li>
        <li><a href="/drives">"Add at least two drives"</a> " for the footage."</li>
      </ol>
    </div>
  } else {
    <p class="empty">"The producer hasn't listed any lines yet."</p>
  }
}
