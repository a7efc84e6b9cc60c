// Every scene, and how much of each is covered.
import icons { Icon }
import extra/data_table { column }
import ../../src/account
import ../../src/scenes { SceneRow }
import ./scene_forms { NewSceneDialog }
import ./shell { Shell }

view ScenesScreen() at "/scenes" in Shell {
  live me = await Server.account.me()
  live rows = await Server.scenes.list()
  var is_adding = false

  <title>"Scenes"</title>
  <main class="flow">
    <header>
      <hgroup><h1>"Scenes"</h1><p>"Open a scene to see its lines and log a take."</p></hgroup>
      if @me.rights.has(:plan) {
        <button class="primary" on.click={@is_adding = true}>
          <Icon name={icons.plus}/>
          "Add a scene"
        </button>
      }
    </header>
    if @rows.is_empty() {
      <p class="empty">"The producer hasn't listed any scenes yet."</p>
    } else {
      <SceneTable rows={@rows}/>
    }
  </main>
  if @is_adding { <NewSceneDialog on.close={@is_adding = false}/> }
}

view SceneTable(rows: List<SceneRow>) {
  live columns = [
    column("number", "Scene", cell_class: "wrap", also_shows: ["heading"]),
    column("speakers", "Cast", cell_class: "wrap"),
    column("take_count", "Takes", width: 90),
    column("uncovered_count", "Lines left", width: 220),
  ]

  live table = data_table.table(rows, row => row.id, @columns, is_paged: false)

  <data_table.Search table={@table} label="Search scenes"/>
  <data_table.Table table={@table} label="Scenes">
    view cell(scene, field) {
      match field {
        "number" => <a class="row-link scene-link" href="/scenes/{scene.id}">
          <span class="slate">{scene.number}</span>
          " {scene.heading}"
        </a>
        "uncovered_count" => <LinesLeft scene={scene}/>
        else => "{@table.cell_text(scene, field)}"
      }
    }
  </data_table.Table>
}

view LinesLeft(scene: SceneRow) {
  if scene.line_count == 0 {
    <span class="muted">"No lines"</span>
  } else if scene.uncovered_count == 0 {
    <span class="badge success">"All covered"</span>
  } else {
    covered_count = scene.line_count - scene.uncovered_count
    <div class="lines-left">
      <div class="bar" aria-hidden="true">
        if covered_count > 0 {
          <span class="usable" style.flex-grow="{covered_count}"></span>
        }
        <span class="uncovered" style.flex-grow="{scene.uncovered_count}"></span>
      </div>
      <span>"{scene.uncovered_count} of {scene.line_count}"</span>
    </div>
  }
}
