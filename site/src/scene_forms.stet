// The producer's forms for a scene.
import editing { Draft }
import router
import ../../src/scenes { Details, Heading }
import ./form_dialog { FormButtons, FormDialog }
import ./layout { Field }

pub view NewSceneDialog(on.close) {
  var draft = Draft<Details>.blank()

  <FormDialog title="Add a scene" on.close={on.close()}>
    <form
      edits={edit @draft}
      key={1}
      on.submit={
        id = await Server.scenes.add(form)
        form.reset()
        router.push("/scenes/{id}")
      }
    >
      <SceneFields scene={edit @draft}/>
      <FormButtons submit="Add the scene" on.cancel={on.close()}/>
    </form>
  </FormDialog>
}

pub view EditSceneDialog(scene: Heading, on.close) {
  var draft = Draft.of(scene.details)

  <FormDialog title="Edit the scene" on.close={on.close()}>
    <form
      edits={edit @draft}
      key={scene.id}
      on.submit={
        await Server.scenes.update(scene.id, form)
        await on.close()
      }
    >
      <SceneFields scene={edit @draft}/>
      <FormButtons submit="Save" on.cancel={on.close()}/>
    </form>
  </FormDialog>
}

view SceneFields(edit scene: Draft<Details>) {
  <Field label="Scene number" value={edit @scene.number} required autofocus autocomplete="off"/>
  <Field label="Heading" value={edit @scene.heading} placeholder="EXT. BALOGUN MARKET – DAY"/>
}
