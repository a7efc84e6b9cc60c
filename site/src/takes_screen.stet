// The take log, where the crew also marks a whole card of takes as copied.
import browser
import icons { Icon }
import locale
import extra/data_table { column, Column, DataTable, FilterOption, Query }
import widgets/menus
import widgets/toasts
import ../../src/copies
import ../../src/coverage { Copies }
import ../../src/drives { ListedDrive }
import ../../src/take_log { LogRow, Mark }
import ./copy_controls { seen_copy }
import ./marks { copies_label }
import ./shell { Shell }

table mark_label(mark: Mark) -> Str {
  :accepted   => "Accepted"
  :rejected   => "Rejected"
  :unjudged   => "Not judged"
  :unrecorded => "Not recorded"
}

fn log_columns() -> List<Column> {
  verdicts = Mark.all.map(mark => FilterOption { value: mark.name, label: mark_label(mark) })
  counts = Copies.all.map(count => FilterOption { value: count.name, label: copies_label(count) })
  [
    column("name", "Take", width: 110),
    column("lines", "Lines", sortable: false, cell_class: "wrap"),
    column("picture", "Picture", sortable: false, options: verdicts, width: 124),
    column("sound", "Sound", sortable: false, options: verdicts, width: 124),
    column("copies", "Copies", sortable: false, options: counts, cell_class: "wrap"),
    column("note", "Note", sortable: false, cell_class: "wrap"),
    column("logged_at", "Logged", width: 170, cell_class: "wide-only"),
  ]
}

fn download() {
  sheet = await Server.take_log.sheet()
  Files.download(File([sheet], "take-log.csv"))
}

fn query_of(search: Str, filter: Str, sort: Str, page: Int, page_size: Int) -> Query {
  Query { search, filter, sort, page, page_size }
}

view TakesScreen(
  edit search: Text = "",
  edit filter: Text = "",
  edit sort: Text = "",
  edit page: Int = 1,
  edit page_size: Int = 50,
) at "/takes" in Shell {
  // An awaited call can only be given the screen's parameters, so it can't be given `@query`.
  live query = query_of(@search, @filter, @sort, @page, @page_size)
  live found = await Server.take_log.page(query_of(@search, @filter, @sort, @page, @page_size))
  live columns = log_columns()
  live table = data_table.table(
    @found.rows,
    row => row.id,
    @columns,
    @query,
    default_sort: "-logged_at",
    selectable: true,
    server_total: @found.total,
    is_loading: @found.query != @query,
    on.query: (@search, @filter, @sort, @page, @page_size) = value.parts(),
  )

  // This goes by the rows as they're shown, and not as they were ticked, so that a press that was
  // refused can be made again.
  fn copy_selected(drive: ListedDrive) {
    seen = @table.selected_rows().map(row => seen_copy(row.id, row.copy_revisions, drive.id))
    await Server.copies.add(seen, drive.id)
    @table.clear_selection()
    toasts.show(
      "{seen.size.with_noun("take is", "takes are")} on {drive.details.label}.",
      kind: :success,
    )
  }

  <title>"Take log"</title>
  <main class="flow">
    <header>
      <hgroup>
        <h1>"Take log"</h1>
        <p>"Tick the takes that you've copied, and say which drive they're on."</p>
      </hgroup>
      <button on.click={await download()}>
        <Icon name={icons.download}/>"Download for the editor"
      </button>
    </header>
    <DataTable table={@table} label="Takes" empty="No takes yet. Open a scene to log one.">
      view cell(row, field) { <Cell row={row} field={field}/> }
      view buttons() {
        <CopyMenu count={@table.selected.size} on.pick={await copy_selected(value)}/>
      }
    </DataTable>
  </main>
}

view Cell(row: LogRow, field: Text) {
  match field {
    "name" => <a class="slate" href="/takes/{row.id}">{row.name}</a>
    "lines" => <div class="sentence">{row.lines} <small class="below">{row.speakers}</small></div>
    "picture" => <MarkBadge mark={row.picture}/>
    "sound" => <MarkBadge mark={row.sound}/>
    "copies" => <div>
      <span class.short={row.copies != :enough}>{copies_label(row.copies)}</span>
      <small class="below">{row.drives}</small>
    </div>
    "note" => "{row.note}"
    else => <span class="muted">{locale.date_time(row.logged_at)}</span>
  }
}

view MarkBadge(mark: Mark) {
  <span
    class={if mark is :unrecorded { "muted" } else { "badge" }}
    class.success={mark is :accepted}
    class.danger={mark is :rejected}
  >
    {mark_label(mark)}
  </span>
}

view CopyMenu(count: Int, on.pick: ListedDrive) {
  live all = Server.drives.list()
  live working = (@all else []).filter(drive => not drive.is_lost)

  <menus.Menu class="primary" disabled={count == 0}>
    view label() { <Icon name={icons.hard_drive_download}/> "Copied to…" }
    for drive in @working {
      <menus.MenuItem on.click={on.pick(drive)}>{drive.details.label}</menus.MenuItem>
    }
    if @working.is_empty() {
      <menus.MenuLink href="/drives">"Add a drive first"</menus.MenuLink>
    }
  </menus.Menu>
}
