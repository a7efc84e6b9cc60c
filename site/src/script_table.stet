// A scene's lines, and how far the picture and the sound of each have come.
import icons { Icon }
import extra/data_table { Column, column }
import widgets/menus
import ../../src/cast { CastMember }
import ../../src/lines { ScriptLine }
import ./line_forms { ask_to_cut, EditLineDialog }
import ./marks { part_name, ProgressBadge }

fn columns_for(may_plan: Bool) -> List<Column> {
  var columns: List<Column> = [
    column("details.words", "Line", sortable: false, cell_class: "wrap"),
    column("coverage.picture", "Picture", sortable: false, width: 112),
    column("coverage.sound", "Sound", sortable: false, width: 112),
  ]

  if may_plan { columns.push(data_table.actions_column("Change")) }
  columns
}

pub view ScriptTable(
  script: List<ScriptLine>,
  actors: List<CastMember> = [],
  may_plan: Bool = false,
) {
  live columns = columns_for(may_plan)
  live table = data_table.table(script, line => line.id, @columns, is_paged: false)
  var editing_id: Text? = none

  <data_table.Table table={@table} label="Lines" class="script-table">
    view cell(line, field) {
      match field {
        "details.words" => <Dialogue line={line}/>
        "coverage.picture" => <ProgressBadge progress={line.coverage.picture}/>
        "coverage.sound" => <ProgressBadge progress={line.coverage.sound}/>
        else => <LineMenu line={line} on.edit={@editing_id = line.id}/>
      }
    }
  </data_table.Table>
  if script.first_where(line => line.id == @editing_id) is some(line) {
    <EditLineDialog line={line} actors={actors} on.close={@editing_id = none}/>
  }
}

view Dialogue(line: ScriptLine) {
  <div class="dialogue">
    <span class="line-number">{line.details.number}</span>
    <a class="speaker" href="/cast/{line.details.actor_id}">{part_name(line.speaker)}</a>
    <span class="script words">{line.details.words}</span>
  </div>
}

view LineMenu(line: ScriptLine, on.edit) {
  <menus.Menu class="ghost icon small" aria-label="Change line {line.details.number}">
    view label() { <Icon name={icons.ellipsis}/> }
    <menus.MenuItem on.click={on.edit()}>"Edit the line"</menus.MenuItem>
    <menus.MenuItem on.click={await ask_to_cut([line])}>"Cut the line"</menus.MenuItem>
  </menus.Menu>
}
