// One scene, with its lines and its takes.
import calls
import icons { Icon }
import router
import widgets/dialog
import widgets/menus
import ../../src/account
import ../../src/cast { CastMember }
import ../../src/drives
import ../../src/lines { ScriptLine }
import ../../src/scenes { Heading }
import ../../src/take_cards
import ./line_forms { ask_to_cut, NewLinesDialog }
import ./scene_forms { EditSceneDialog }
import ./script_table { ScriptTable }
import ./shell { Shell }
import ./take_card { movement, TakeCardView }
import ./take_forms { LogTakeDialog }

view SceneScreen(id: Text) at "/scenes/{id}" in Shell {
  live me = await Server.account.me()
  live scene = await Server.scenes.one(id)
  live script = await Server.lines.of_scene(id)
  live actors = await Server.cast.list()
  live cards = await Server.take_cards.of_scene(id)
  live all_drives = await Server.drives.list()
  live moves = movement([@cards.map(card => card.id)])
  var is_logging = false

  <title>"Scene {@scene.details.number}"</title>
  <main class="flow">
    <header>
      <hgroup>
        <h1>"Scene {@scene.details.number}"</h1>
        <p class="script">{@scene.details.heading}</p>
        if not @cards.is_empty() {
          <a class="narrow-only" href="#takes">
            "Skip to its {@cards.size.with_noun("take", "takes")}"
          </a>
        }
      </hgroup>
      <button class="primary" on.click={@is_logging = true}>
        <Icon name={icons.clapperboard}/>"Log a take"
      </button>
      if @me.rights.has(:plan) {
        <AddLinesButton scene_id={id} script={@script} actors={@actors}/>
        <SceneMenu scene={@scene} script={@script}/>
      }
    </header>
    if @script.is_empty() {
      <p class="empty">"This scene has no lines yet."</p>
    } else {
      <ScriptTable
        script={@script}
        cards={@cards}
        actors={@actors}
        may_plan={@me.rights.has(:plan)}
      />
    }
    <h2 id="takes">"Takes"</h2>
    if @cards.is_empty() {
      <p class="empty">"Nothing has been shot for this scene yet."</p>
    }
    <ul class="cards">
      for card in @cards.reversed() {
        <TakeCardView
          card={card}
          may_judge={@me.rights.has(:judge)}
          has_just_moved={@moves.is_recent}
        />
      }
    </ul>
  </main>
  if @is_logging {
    <LogTakeDialog
      scene_id={id}
      script={@script}
      last={@cards.last()}
      drives={@all_drives}
      on.close={@is_logging = false}
    />
  }
}

view AddLinesButton(scene_id: Text, script: List<ScriptLine>, actors: List<CastMember>) {
  live next_number = (script.last()?.details.number else 0) + 1
  var is_adding = false

  <button on.click={@is_adding = true}><Icon name={icons.plus}/>"Add lines"</button>
  if @is_adding {
    <NewLinesDialog
      scene_id={scene_id}
      next_number={@next_number}
      actors={actors}
      on.close={@is_adding = false}
    />
  }
}

view SceneMenu(scene: Heading, script: List<ScriptLine>) {
  live decision = calls.deciding_on(scene)
  var is_editing = false

  action remove() {
    skip if running

    question = "Remove scene {scene.details.number}?"
    if await dialog.confirm(question, accept: "Remove", is_destructive: true) {
      await Server.scenes.remove(@decision.seen)
      router.replace("/scenes")
    }
  }

  <menus.Menu class="icon" aria-label="More for this scene">
    view label() { <Icon name={icons.ellipsis}/> }
    <menus.MenuItem on.click={@is_editing = true}>"Edit the scene"</menus.MenuItem>
    if script.is_empty() {
      <menus.MenuItem on.click={remove()}>"Remove the scene"</menus.MenuItem>
    } else {
      <menus.MenuItem on.click={await ask_to_cut(script)}>"Cut all its lines"</menus.MenuItem>
    }
  </menus.Menu>
  if @is_editing {
    <EditSceneDialog scene={scene} on.close={@is_editing = false}/>
  }
}
