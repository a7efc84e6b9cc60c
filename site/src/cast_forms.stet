// The producer's forms for the cast.
import calls
import editing { Draft }
import icons { Icon }
import router
import widgets/dialog
import widgets/menus
import ../../src/cast { CastMember, Details }
import ./form_dialog { FormButtons, FormDialog }
import ./layout { Field }

pub view NewActorDialog(on.close) {
  var draft = Draft<Details>.blank()

  <FormDialog title="Add an actor" on.close={on.close()}>
    <form
      edits={edit @draft}
      key={1}
      on.submit={
        _ = await Server.cast.add(form)
        form.reset()
        await on.close()
      }
    >
      <ActorFields actor={edit @draft}/>
      <FormButtons submit="Add to the cast" on.cancel={on.close()}/>
    </form>
  </FormDialog>
}

view EditActorDialog(actor: CastMember, on.close) {
  var draft = Draft.of(actor.details)

  <FormDialog title="Edit the actor" on.close={on.close()}>
    <form
      edits={edit @draft}
      key={actor.id}
      on.submit={
        await Server.cast.update(actor.id, form)
        await on.close()
      }
    >
      <ActorFields actor={edit @draft}/>
      <p class="muted">
        "Their takes still count after this. To recast the part, add the new actor and give them the lines."
      </p>
      <FormButtons submit="Save" on.cancel={on.close()}/>
    </form>
  </FormDialog>
}

view ActorFields(edit actor: Draft<Details>) {
  <Field label="Name" value={edit @actor.name} required autofocus autocomplete="off"/>
  <Field label="Character" value={edit @actor.character} autocomplete="off"/>
}

pub view ActorMenu(actor: CastMember, may_remove: Bool) {
  live decision = calls.deciding_on(actor)
  var is_editing = false

  fn remove() {
    question = "Remove {actor.details.name} from the cast?"
    if await dialog.confirm(question, accept: "Remove", is_destructive: true) {
      await Server.cast.remove(@decision.seen)
      router.replace("/")
    }
  }

  <menus.Menu class="icon" aria-label="More for this actor">
    view label() { <Icon name={icons.ellipsis}/> }
    <menus.MenuItem on.click={@is_editing = true}>"Edit the actor"</menus.MenuItem>
    if may_remove {
      <menus.MenuItem on.click={await remove()}>"Remove from the cast"</menus.MenuItem>
    }
  </menus.Menu>
  if @is_editing {
    <EditActorDialog actor={actor} on.close={@is_editing = false}/>
  }
}
