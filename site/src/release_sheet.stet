// The release itself, to sign and to print.
import browser
import calls
import icons { Icon }
import locale
import widgets/dialog
import ../../src/parts { Evidence }
import ../../src/releases { Release }
import ../../src/title

pub view ReleaseSheet(release: Release, part: List<Evidence>, may_sign: Bool) {
  live film = Server.title.get()
  live actor = release.terms.actor.details
  live scene_count = Set.of(part.map(it => it.line.scene_id)).size
  live signature = if release.stage is :released { release.steps.last()?.byline } else { none }

  <article class="card clapper sheet" aria-label="Release">
    <p class="kind">"Actor's release"</p>
    <h2>
      if @signature is none {
        "{@actor.name} is ready to wrap"
      } else {
        "{@actor.name} is clear to wrap"
      }
    </h2>
    <dl>
      if @film is some(name) and not name.is_blank() { <div><dt>"Film"</dt><dd>{name}</dd></div> }
      if not @actor.character.is_blank() {
        <div><dt>"Character"</dt><dd>{@actor.character}</dd></div>
      }
      <div><dt>"Scenes"</dt><dd>{@scene_count}</dd></div>
      <div><dt>"Lines"</dt><dd>{part.size}</dd></div>
    </dl>
    <p>
      "Every line has picture and sound that the director has accepted, from takes that are on two different drives. If that stops being true, this release reopens."
    </p>
    if @signature is some(byline) {
      <div class="signature">
        <span class="hand">{byline.name}</span>
        <small>"Producer, {locale.date_time(byline.at)}"</small>
      </div>
      <span class="stamp" aria-hidden="true">"Wrapped"</span>
    } else {
      <div class="signature">
        <span class="hand"></span><small>"Not signed by the producer yet"</small>
      </div>
    }
    <SheetButtons release={release} may_sign={may_sign}/>
  </article>
}

view SheetButtons(release: Release, may_sign: Bool) {
  live decision = calls.deciding_on(release.terms)

  fn withdraw() {
    question = "Withdraw the release of {release.terms.actor.details.name}?"
    detail = "They may have left already, so let them know."
    if await dialog.confirm(question, detail: detail, accept: "Withdraw it", is_destructive: true) {
      await Server.releases.withdraw(@decision.seen)
    }
  }

  <div class="row screen-only">
    if release.stage is :released {
      <button on.click={window.print()}><Icon name={icons.printer}/>"Print"</button>
      if may_sign {
        <button class="ghost" on.click={await withdraw()}>"Withdraw"</button>
      }
    } else if may_sign {
      <button class="primary" on.click={await Server.releases.sign(@decision.seen)}>
        <Icon name={icons.signature}/>
        "Sign the release"
      </button>
    }
  </div>
}
