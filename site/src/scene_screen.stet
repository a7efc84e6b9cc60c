// One scene, with its lines and its takes.
import calls
import icons { Icon }
import router
import widgets/dialog
import widgets/menus
import ../../src/account
import ../../src/scenes { Heading }
import ./scene_forms { EditSceneDialog }
import ./shell { Shell }

view SceneScreen(id: Text) at "/scenes/{id}" in Shell {
  live me = await Server.account.me()
  live scene = await Server.scenes.one(id)

  <title>"Scene {@scene.details.number}"</title>
  <main class="flow">
    <header>
      <hgroup>
        <h1>"Scene {@scene.details.number}"</h1>
        <p class="script">{@scene.details.heading}</p>
      </hgroup>
      if @me.rights.has(:plan) { <SceneMenu scene={@scene}/> }
    </header>
  </main>
}

view SceneMenu(scene: Heading) {
  live decision = calls.deciding_on(scene)
  var is_editing = false

  action remove() {
    skip if running

    question = "Remove scene {scene.details.number}?"
    if await dialog.confirm(question, accept: "Remove", is_destructive: true) {
      await Server.scenes.remove(@decision.seen)
      router.replace("/scenes")
    }
  }

  <menus.Menu class="icon" aria-label="More for this scene">
    view label() { <Icon name={icons.ellipsis}/> }
    <menus.MenuItem on.click={@is_editing = true}>"Edit the scene"</menus.MenuItem>
    <menus.MenuItem on.click={remove()}>"Remove the scene"</menus.MenuItem>
  </menus.Menu>
  if @is_editing {
    <EditSceneDialog scene={scene} on.close={@is_editing = false}/>
  }
}
