// A lined script: a scene's lines, how far each has come, and the takes that run through them.
import icons { Icon }
import extra/data_table { Column, column }
import widgets/menus
import ../../share/progress { Coverage }
import ../../share/tracks { Track }
import ../../src/cast { CastMember }
import ../../src/lines { ScriptLine }
import ../../src/take_cards { TakeCard }
import ./line_forms { ask_to_cut, EditLineDialog }
import ./marks { part_name, TrackIcon }

// A take's column has its id for a field.
fn columns_for(cards: [TakeCard], may_plan: Bool) -> List<Column> {
  // With no width, the words take the spare room, but many takes would squeeze them out.
  words_width: data_table.Width? = if cards.size > 4 { 380 } else { none }
  var columns: List<Column> = [
    column("details.words", "Line", sortable: false, width: words_width, cell_class: "wrap"),
    column("coverage", "Picture and sound", width: 236, cell_class: "halves", has_data: false),
  ]

  if may_plan { columns.push(data_table.actions_column("Change")) }
  for card in cards {
    label = "{card.details.shot}/{card.details.number}"
    columns.push(
      column(card.id, label, width: 52, cell_class: "wide-only tramlines", has_data: false)
    )
  }

  columns
}

pub view ScriptTable(
  script: List<ScriptLine>,
  cards: List<TakeCard> = [],
  actors: List<CastMember> = [],
  may_plan: Bool = false,
) {
  live columns = columns_for(cards, may_plan)
  live table = data_table.table(script, line => line.id, @columns, is_paged: false)
  var editing_id: Text? = none

  <data_table.Table table={@table} label="Lines" class="script-table pin-first">
    view cell(line, field) {
      match field {
        "details.words" => <Dialogue line={line}/>
        "coverage" => <Halves coverage={line.coverage}/>
        "actions" => <LineMenu line={line} on.edit={@editing_id = line.id}/>
        else => {
          card = cards.first_where(it => it.id == field) else return
          if card.details.line_ids.has(line.id) {
            <Tramline card={card} number={line.details.number}/>
          }
        }
      }
    }
  </data_table.Table>
  if not cards.is_empty() and not script.is_empty() {
    <small class="muted wide-only">
      "Each take runs down the lines that it covers, with its picture on the left and its sound on the right. A dotted stroke is rejected or lost."
    </small>
  }
  if script.first_where(line => line.id == @editing_id) is some(line) {
    <EditLineDialog line={line} actors={actors} on.close={@editing_id = none}/>
  }
}

view Dialogue(line: ScriptLine) {
  <div class="dialogue">
    <span class="line-number">{line.details.number}</span>
    <a class="speaker" href="/cast/{line.details.actor_id}">{part_name(line.speaker)}</a>
    <span class="script words">{line.details.words}</span>
  </div>
}

view Halves(coverage: Coverage) {
  <div class="pair">
    for track in Track.all {
      <span class="badge progress {coverage.of(track).name}">
        <span class="track-icon" role="img" aria-label={track.name} data-tip={track.name}>
          <TrackIcon track={track}/>
        </span>
        {coverage.of(track).label}
      </span>
    }
  </div>
}

// Script supervisors rule such a line down the page, by hand, for each take.
view Tramline(card: TakeCard, number: Int) {
  <a
    class="tramline"
    data-tip="Take {card.name}"
    href="/takes/{card.id}"
    aria-label="Line {number} is in take {card.name}"
  >
    for track in Track.all {
      <span
        class={card.coverage.of(track).name}
        class.unrecorded={not card.details.recording.has(track)}
      ></span>
    }
  </a>
}

view LineMenu(line: ScriptLine, on.edit) {
  <menus.Menu class="ghost icon small" aria-label="Change line {line.details.number}">
    view label() { <Icon name={icons.ellipsis}/> }
    <menus.MenuItem on.click={on.edit()}>"Edit the line"</menus.MenuItem>
    <menus.MenuItem on.click={await ask_to_cut([line])}>"Cut the line"</menus.MenuItem>
  </menus.Menu>
}
