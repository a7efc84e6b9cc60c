// The producer's forms for a scene's lines.
import calls { Seen }
import editing { Draft }
import widgets/dialog
import widgets/tabs
import ../../share/line_numbers
import ../../src/cast { CastMember }
import ../../src/lines { ListedLine, ScriptLine }
import ../../src/pasting
import ../../src/warnings { Loss }
import ./form_dialog { FormButtons, FormDialog }
import ./layout { Field }
import ./loss_warnings { SignOutsReopened }

table Method | label: Str {
  by_number  | "By number"
  by_pasting | "Paste dialogue"
}

pub view NewLinesDialog(scene_id: Text, next_number: Int, actors: List<CastMember>, on.close) {
  var method = Method.by_number

  <FormDialog title="Add lines" on.close={on.close()}>
    if actors.is_empty() {
      <p class="empty">"Each line needs a speaker, so " <a href="/">"add the cast"</a> " first."</p>
    } else {
      <tabs.Tabs
        id="method"
        aria-label="How to add them"
        items={Method.all}
        selected={@method}
        on.select={@method = value}
      >
        view label(choice) { {choice.label} }
      </tabs.Tabs>
      <tabs.Panel id="method">
        match @method {
          :by_number => <NumbersForm
            scene_id={scene_id}
            next_number={next_number}
            actors={actors}
            on.close={on.close()}
          />
          :by_pasting => <PasteForm
            scene_id={scene_id}
            next_number={next_number}
            on.close={on.close()}
          />
        }
      </tabs.Panel>
    }
  </FormDialog>
}

view NumbersForm(scene_id: Text, next_number: Int, actors: List<CastMember>, on.close) {
  // allow(unchecked-edit): It only suggests the next number, and replaces nothing.
  <form
    on.submit={
      await Server.lines.add(scene_id, form)
      form.reset()
      await on.close()
    }
  >
    <label>
      "Who speaks"
      <select name="actor_id" required autofocus>
        <option value="">"Choose an actor"</option>
        <ActorOptions actors={actors}/>
      </select>
    </label>
    <Field label="Line numbers, such as 3 or 1-4, 7" name="numbers" value="{next_number}" required/>
    <label>"The words, if it's one line" <textarea name="words" class="script"></textarea></label>
    <FormButtons submit="Add to the scene" on.cancel={on.close()}/>
  </form>
}

view PasteForm(scene_id: Text, next_number: Int, on.close) {
  <form
    on.submit={
      await Server.pasting.add(scene_id, form)
      form.reset()
      await on.close()
    }
  >
    <label>
      "Dialogue"
      <textarea
        name="dialogue"
        class="script tall"
        placeholder="AMARA: Who is there?\nOBI: It's only me."
        required
      ></textarea>
    </label>
    <p class="muted">
      "Put each line on a row of its own, after its character's name. They're numbered from {next_number}, unless a row has a number, as in “12. AMARA: …”."
    </p>
    <FormButtons submit="Add to the scene" on.cancel={on.close()}/>
  </form>
}

view ActorOptions(actors: List<CastMember>) {
  for actor in actors {
    (name, character) = (actor.details.name, actor.details.character)
    <option value={actor.id}>
      if character.is_blank() { "{name}" } else { "{character} ({name})" }
    </option>
  }
}

pub view EditLineDialog(line: ScriptLine, actors: List<CastMember>, on.close) {
  var draft = Draft.of(line.details)
  live is_recast = @draft.actor_id.value() != line.details.actor_id
  live is_reworded = not line.details.words.is_blank() and @draft.words.text() != line.details.words
  live loss = Loss.rewrite(line.id, @draft.actor_id.value() else line.details.actor_id)

  <FormDialog title="Edit line {line.details.number}" on.close={on.close()}>
    <form
      edits={edit @draft}
      key={line.id}
      on.submit={
        await Server.lines.update(line.id, form)
        await on.close()
      }
    >
      <Field label="Line number" inputmode="numeric" value={edit @draft.number} required/>
      <label>
        "Who speaks"
        <select value={edit @draft.actor_id}><ActorOptions actors={actors}/></select>
      </label>
      <label>"Words" <textarea class="script" value={edit @draft.words}></textarea></label>
      if @is_recast {
        <p class="alert warning">
          "With a new speaker, this line has to be shot again." <SignOutsReopened loss={@loss}/>
        </p>
      } else if @is_reworded {
        <p class="alert warning">
          "With new words, this line has to be shot again, and a signed release reopens."
          <SignOutsReopened loss={@loss}/>
          " Unless:"
        </p>
      }
      <label hidden={@is_recast or not @is_reworded}>
        <input type="checkbox" name="is_correction"/>
        "It's only a correction, and the takes have the right words"
      </label>
      <FormButtons submit="Save" on.cancel={on.close()}/>
    </form>
  </FormDialog>
}

// The question names the lines, so the server compares them with how they were when it was asked.
pub fn ask_to_cut(script: [ScriptLine]) {
  // allow(unchecked-edit): The question shows the lines as they are at this moment.
  seen = Seen.of(script.map(line => ListedLine { id: line.id, details: line.details }))
  numbers = line_numbers.describe(script.map(line => line.details.number))
  detail = "Nobody will wait for a line that's cut. If you add it again, it has to be shot again."
  if await dialog.confirm("Cut {numbers}?", detail: detail, accept: "Cut", is_destructive: true) {
    await Server.lines.cut(seen)
  }
}
