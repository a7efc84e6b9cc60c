// The verdict on a take's picture or sound, with the director's buttons.
import calls
import icons { Icon }
import ../../share/tracks { Track }
import ../../src/judging { Subject }
import ../../src/take_cards { Ruling, TakeCard }
import ../../src/warnings { Loss }
import ./form_dialog { FormDialog }
import ./layout { Field }
import ./loss_warnings { LossDialog, WithWarning }
import ./marks { TrackIcon }

pub view TrackRow(card: TakeCard, track: Track, may_judge: Bool, has_just_moved: Bool) {
  live ruling = track.pick(card.picture, card.sound)
  live revision = track.pick(card.picture_revision, card.sound_revision)

  <div class="track {track.name}">
    <span class="track-name">
      <TrackIcon track={track}/><span class="sentence">{track.name}</span>
    </span>
    if not card.details.recording.has(track) {
      <span class="muted">"Not recorded"</span>
    } else if may_judge {
      <VerdictButtons
        name={card.name}
        subject={Subject { take_id: card.id, track, details: card.details, ruling: @ruling }}
        revision={@revision}
        has_just_moved={has_just_moved}
      />
    } else {
      <VerdictBadge ruling={@ruling}/>
    }
    if @ruling is some(ruling) and not ruling.reason.is_empty() {
      <small class="reason">"“{ruling.reason}” – {ruling.byline.name}"</small>
    }
  </div>
}

view VerdictBadge(ruling: Ruling?) {
  match ruling?.verdict {
    none => <span class="badge">"Not judged"</span>
    some(:accepted) => <span class="badge success">"Accepted"</span>
    some(:rejected) => <span class="badge danger">"Rejected"</span>
  }
}

// Pressing the verdict that's already given clears it.
view VerdictButtons(name: Text, subject: Subject, revision: Size, has_just_moved: Bool) {
  live decision = calls.deciding_on(subject)
  live verdict = subject.ruling?.verdict
  live what = "the {subject.track.name} of {name}"
  live loss = Loss.verdict(subject.take_id, subject.track)
  var is_rejecting = false
  var is_clearing = false

  <div class="verdict-buttons">
    <button
      class="small accept"
      aria-label="Accept {@what}"
      aria-pressed={@verdict == :accepted}
      on.click={
        if @verdict == :accepted {
          @is_clearing = true
        } else if has_just_moved {
          fail calls.invalid("The takes moved just as you pressed, so nothing was accepted.")
        } else {
          await Server.judging.judge(@decision.seen, revision, :accepted, "")
        }
      }
    >
      <Icon name={icons.check}/>
      if @verdict == :accepted { "Accepted" } else { "Accept" }
    </button>
    <button
      class="small reject"
      aria-label="Reject {@what}"
      aria-pressed={@verdict == :rejected}
      on.click={if @verdict == :rejected { @is_clearing = true } else { @is_rejecting = true }}
    >
      <Icon name={icons.x}/>
      if @verdict == :rejected { "Rejected" } else { "Reject" }
    </button>
  </div>
  if @is_clearing {
    <LossDialog
      loss={@loss}
      question="Clear your verdict on {@what}?"
      accept="Clear it"
      on.confirm={await Server.judging.judge(@decision.seen, revision, none, "")}
      on.close={@is_clearing = false}
    />
  }
  if @is_rejecting {
    <FormDialog title="Reject {@what}?" on.close={@is_rejecting = false}>
      <form
        on.submit={
          await Server.judging.judge(@decision.seen, revision, :rejected, form)
          @is_rejecting = false
        }
      >
        <WithWarning loss={@loss} accept="Reject it" on.cancel={@is_rejecting = false}>
          <Field
            label="Why, if you like. Actors don't see this."
            name="reason"
            autofocus
            autocomplete="off"
          />
        </WithWarning>
      </form>
    </FormDialog>
  }
}
