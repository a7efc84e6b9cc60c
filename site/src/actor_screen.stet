// One actor: either the release to sign, or the lines that are still to be shot.
import ../../src/account
import ../../src/parts { Evidence }
import ../../src/releases { Release }
import ../../src/sign_outs
import ./cast_forms { ActorMenu }
import ./evidence_table { EvidenceTable }
import ./last_step { LastStep }
import ./release_sheet { ReleaseSheet }
import ./shell { Shell }
import ./sign_out_sheet { SignOutSheet }

view ActorScreen(id: Text) at "/cast/{id}" in Shell {
  live me = await Server.account.me()
  live release = await Server.releases.one(id)
  live part = await Server.parts.evidence(id)
  live sheet = await Server.sign_outs.one(id)
  live actor = @release.terms.actor
  live uncovered = @part.filter(it => not it.line.coverage.is_covered())
  live covered = @part.filter(it => it.line.coverage.is_covered())

  <title>{@actor.details.name}</title>
  <main class="flow">
    <header class="screen-only">
      <hgroup>
        <h1>{@actor.details.name}</h1>
        if not @actor.details.character.is_blank() { <p>"as {@actor.details.character}"</p> }
      </hgroup>
      if @me.rights.has(:plan) {
        <ActorMenu actor={@actor} may_remove={@release.stage is :no_lines}/>
      }
    </header>
    <SignOutSheet
      name={@actor.details.name}
      sheet={@sheet}
      may_sign_out={@me.rights.has(:sign_out)}
    />
    match @release.stage {
      :no_lines => <p class="empty">
        "There's no release to sign until their lines are listed in "
        <a href="/scenes">"the scenes"</a> "."
      </p>
      :needed => <StillNeeded
        release={@release}
        uncovered={@uncovered}
        must_stay={(@sheet.today?.stage else :held) is :held}
      />
      :ready | :released => <ReleaseSheet
        release={@release}
        part={@part}
        may_sign={@me.rights.has(:sign)}
      />
    }
    if not @covered.is_empty() {
      <section>
        <h2>"Covered lines, and the takes that cover them"</h2>
        <EvidenceTable label="Covered lines" part={@covered}/>
      </section>
    }
    if not @release.steps.is_empty() {
      <section class="screen-only">
        <h2>"History of this release"</h2>
        <ol class="list steps">
          for i, step in @release.steps.reversed() key i { <li><LastStep step={step}/></li> }
        </ol>
      </section>
    }
  </main>
}

view StillNeeded(release: Release, uncovered: List<Evidence>, must_stay: Bool) {
  live to_shoot = uncovered.count(it => it.line.coverage.overall() is :to_shoot)

  <div class="alert verdict" class.danger={@to_shoot > 0} class.warning={@to_shoot == 0}>
    <p>
      <b>"Not clear to wrap. "</b>
      if @to_shoot > 0 {
        "{@to_shoot.with_noun("line is", "lines are")} still to be shot."
      } else if must_stay {
        "Everything is shot, but keep them until it's all accepted and on two drives."
      } else {
        "Everything is shot, but their release waits until it's all accepted and on two drives."
      }
    </p>
  </div>
  if release.steps.last() is some(step) { <LastStep step={step}/> }
  <h2>"{uncovered.size.with_noun("line", "lines")} not covered"</h2>
  <EvidenceTable label="Lines not covered" part={uncovered}/>
}
