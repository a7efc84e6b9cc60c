// An actor's lines, each with the takes that cover it or else what it's waiting for.
import extra/data_table { column }
import ../../share/progress { Progress }
import ../../src/parts { Evidence, TakeLink }
import ./marks { ProgressBadge }

pub view EvidenceTable(label: Str, part: List<Evidence>) {
  live columns = [
    column("line.scene", "Line", sortable: false, width: 170),
    column("words", "Words", sortable: false, cell_class: "wrap"),
    column("line.coverage.picture", "Picture", sortable: false, width: 120),
    column("line.coverage.sound", "Sound", sortable: false, width: 120),
  ]

  live table = data_table.table(part, it => it.id, @columns, is_paged: false)

  <data_table.Table table={@table} label={label}>
    view cell(evidence, field) {
      line = evidence.line
      match field {
        "line.scene" => <a href="/scenes/{line.scene_id}">
          "Scene {line.scene}, line {line.number}"
        </a>
        "words" => <span class="script">{evidence.words}</span>
        "line.coverage.picture" => <Half
          progress={line.coverage.picture}
          usable={evidence.picture}
        />
        else => <Half progress={line.coverage.sound} usable={evidence.sound}/>
      }
    }
  </data_table.Table>
}

view Half(progress: Progress, usable: TakeLink?) {
  if usable is some(link) {
    <a class="badge progress usable" href="/takes/{link.id}">"Take {link.name}"</a>
  } else {
    <ProgressBadge progress={progress}/>
  }
}
