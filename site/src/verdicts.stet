// The verdict on a take's picture or sound, with the director's buttons.
import calls
import icons { Icon }
import ../../share/tracks { Track }
import ../../src/judging { Subject }
import ../../src/take_cards { Ruling, TakeCard }
import ../../src/warnings { Loss }
import ./form_dialog { FormDialog }
import ./layout { Field }
import ./loss_warnings { confirm_loss, LossWarning }
import ./marks { TrackIcon }

pub view TrackRow(card: TakeCard, track: Track, may_judge: Bool, has_just_moved: Bool) {
  live ruling = if track is :picture { card.picture } else { card.sound }

  <div class="track {track.name}">
    <span class="track-name">
      <TrackIcon track={track}/><span class="sentence">{track.name}</span>
    </span>
    if not card.details.recording.has(track) {
      <span class="muted">"Not recorded"</span>
    } else if may_judge {
      <VerdictButtons
        name={card.name}
        subject={Subject { take_id: card.id, track, details: card.details, ruling: @ruling }}
        has_just_moved={has_just_moved}
      />
    } else {
      <VerdictBadge ruling={@ruling}/>
    }
    if @ruling is some(ruling) and not ruling.reason.is_empty() {
      <small class="reason">"“{ruling.reason}” – {ruling.byline.name}"</small>
    }
  </div>
}

view VerdictBadge(ruling: Ruling?) {
  match ruling?.verdict {
    none => <span class="badge">"Not judged"</span>
    some(:accepted) => <span class="badge success">"Accepted"</span>
    some(:rejected) => <span class="badge danger">"Rejected"</span>
  }
}

// Pressing the verdict that's already given clears it.
view VerdictButtons(name: Text, subject: Subject, has_just_moved: Bool) {
  live decision = calls.deciding_on(subject)
  live verdict = subject.ruling?.verdict
  live what = "the {subject.track.name} of {name}"
  live loss = Loss.verdict(subject.take_id, subject.track)
  var is_rejecting = false

  fn clear() {
    if await confirm_loss(@loss, "Clear your verdict on {@what}?", "Clear it") {
      await Server.judging.judge(@decision.seen, none, "")
    }
  }

  <div class="verdict-buttons">
    <button
      class="small accept"
      aria-label="Accept {@what}"
      aria-pressed={@verdict == :accepted}
      on.click={
        if @verdict == :accepted {
          await clear()
        } else if has_just_moved {
          fail calls.invalid("The takes moved just as you pressed, so nothing was accepted.")
        } else {
          await Server.judging.judge(@decision.seen, :accepted, "")
        }
      }
    >
      <Icon name={icons.check}/>
      if @verdict == :accepted { "Accepted" } else { "Accept" }
    </button>
    <button
      class="small reject"
      aria-label="Reject {@what}"
      aria-pressed={@verdict == :rejected}
      on.click={if @verdict == :rejected { await clear() } else { @is_rejecting = true }}
    >
      <Icon name={icons.x}/>
      if @verdict == :rejected { "Rejected" } else { "Reject" }
    </button>
  </div>
  if @is_rejecting {
    <FormDialog title="Reject {@what}?" on.close={@is_rejecting = false}>
      <form
        on.submit={
          await Server.judging.judge(@decision.seen, :rejected, form)
          @is_rejecting = false
        }
      >
        <LossWarning loss={@loss}/>
        <Field
          label="Why, if you like. Actors don't see this."
          name="reason"
          autofocus
          autocomplete="off"
        />
        <footer>
          <button type="button" on.click={@is_rejecting = false}>"Cancel"</button>
          <button class="danger">"Reject it"</button>
        </footer>
      </form>
    </FormDialog>
  }
}
