// The crew's forms that log a take and correct one.
import browser
import calls
import editing { Draft }
import form_state
import widgets/dialog
import widgets/toasts
import ../../share/entries { Number }
import ../../share/tracks { Recording }
import ../../src/drives { ListedDrive }
import ../../src/lines { ScriptLine }
import ../../src/take_cards { TakeCard }
import ../../src/takes { Details }
import ./form_dialog { FormButtons, FormDialog, FormHeading }
import ./layout { Field }
import ./marks { part_name }

// `last` is the scene's latest take. The slate follows on from it, but no line starts out ticked,
// since one that's ticked by mistake could send its actor home.
pub view LogTakeDialog(
  scene_id: Text,
  script: List<ScriptLine>,
  last: TakeCard?,
  drives: List<ListedDrive>,
  on.close,
) {
  var draft = Draft<Details>.blank().preset((edit new) => {
    new.shot.set(last?.details.shot else 1)
    new.number.set(Number.of((last?.details.number else 0) + 1) else 1)
  })

  <FormDialog title="Log a take" on.close={on.close()}>
    <form
      edits={edit @draft}
      key={scene_id}
      on.submit={
        _ = await Server.takes.log(scene_id, form)
        form.reset()
        toasts.show("The take is logged.", kind: :success)
        await on.close()
      }
    >
      <TakeFields details={edit @draft} script={script} last={last}/>
      <fieldset class="choices">
        <legend>"Already copied to"</legend>
        for drive in drives if not drive.is_lost {
          <label>
            <input type="checkbox" name="drive_ids" value={drive.id}/>{drive.details.label}
          </label>
        }
        if drives.all(drive => drive.is_lost) {
          <p class="muted">"There are no drives yet. You can add copies later."</p>
        }
      </fieldset>
      <FormButtons submit="Log the take" on.cancel={on.close()}/>
    </form>
  </FormDialog>
}

// The take that's being corrected, as it was when its form was opened.
var correcting: TakeCard? = none

pub fn start_correcting(card: TakeCard) { @correcting = card }

// The Shell draws this, and not the take's card, which anyone's change may take off the screen.
pub view Correction() {
  if @correcting is some(card) {
    <CorrectTakeDialog key={card.id} opened={card} on.close={@correcting = none}/>
  }
}

view CorrectTakeDialog(opened: TakeCard, on.close) {
  live latest = Server.take_cards.one(opened.id)
  live kept = calls.keep_previous(@latest)
  live card = @kept.value else opened
  live title = "Correct take {@card.name}"
  live script = Server.lines.of_scene(opened.scene_id)
  var draft = Draft.of(@card.details)

  task ask_before_unloading {
    run while form_state.is_dirty("correction")

    window.on_beforeunload(event => event.prevent_default())
  }

  // This isn't a FormDialog, since a stray click outside one of those would drop the correction.
  <dialog.AlertDialog role="dialog" aria-label={@title} class="form-dialog" on.close={on.close()}>
    <FormHeading title={@title}/>
    <form
      id="correction"
      edits={edit @draft}
      key={opened.id}
      on.submit={
        await Server.takes.correct(opened.id, form)
        on.close()
      }
    >
      if @latest.failure is some(refusal) and refusal.kind is :not_found | :forbidden {
        <p class="alert danger" role="alert">
          "{refusal.message} Your correction to {@card.name} wasn't saved."
        </p>
      } else if @card.picture is none and @card.sound is none {
        <TakeFields details={edit @draft} script={@script else []} last={none}/>
      } else {
        <p class="muted">"Only the note can change, unless the director clears their verdicts."</p>
        <Field label="Note" value={edit @draft.note}/>
      }
      <FormButtons submit="Save" on.cancel={on.close()}/>
    </form>
  </dialog.AlertDialog>
}

view TakeFields(edit details: Draft<Details>, script: List<ScriptLine>, last: TakeCard?) {
  <div class="slate-fields">
    <Field label="Shot" inputmode="numeric" value={edit @details.shot} required/>
    <Field label="Take" inputmode="numeric" value={edit @details.number} required/>
    <label>
      "Picture and sound"
      <select value={edit @details.recording}>
        for choice in Recording.all { <option value={choice}>{choice.label}</option> }
      </select>
    </label>
  </div>
  if not script.is_empty() {
    <LinePicker line_ids={edit @details.line_ids} script={script} last={last}/>
  }
  <Field label="Note" value={edit @details.note} autocomplete="off"/>
}

view LinePicker(edit line_ids: Draft<List<Text>>, script: List<ScriptLine>, last: TakeCard?) {
  live uncovered = script.filter(line => not line.coverage.is_covered())
  live ticked = @line_ids.value() else []
  live still_there = @ticked.filter(id => script.any(line => line.id == id))

  <fieldset>
    <legend>"Lines in this take"</legend>
    <div class="row shortcuts">
      <button type="button" class="small" on.click={@line_ids.set(script.map(line => line.id))}>
        "All"
      </button>
      <button type="button" class="small" on.click={@line_ids.set(@uncovered.map(line => line.id))}>
        "Uncovered"
      </button>
      if last is some(card) {
        <button type="button" class="small" on.click={@line_ids.set(card.details.line_ids)}>
          "Same as {card.name}"
        </button>
      }
      <button type="button" class="small" on.click={@line_ids.set([])}>"None"</button>
    </div>
    // Such a line has no box any more, so there has to be another way to untick it.
    if @still_there.size < @ticked.size {
      <p class="alert warning">
        "A line that you ticked has just been cut or rewritten. "
        <button type="button" class="link" on.click={@line_ids.set(@still_there)}>
          "Leave it out"
        </button>
      </p>
    }
    <div class="line-choices">
      for line in script {
        <label>
          <input
            type="checkbox"
            aria-label="Line {line.details.number}"
            value={line.id}
            checked={edit @line_ids}
          />
          <span class="line-number">{line.details.number}</span>
          <b>{part_name(line.speaker)}</b>
          <span class="script">{line.details.words}</span>
        </label>
      }
    </div>
  </fieldset>
}
