// Who did what, newest first.
import avatar { Avatar }
import widgets/relative_time { RelativeTime }
import ../../src/activity { Entry }
import ./shell { Shell }

view ActivityScreen(before: Text? = none) at "/activity" in Shell {
  live page = await Server.activity.newest(before)

  <title>"Activity"</title>
  <main class="flow narrow">
    <h1>"Activity"</h1>
    if @page.entries.is_empty() { <p class="empty">"Nothing has happened yet."</p> }
    <ol class="list">
      for entry in @page.entries { <EntryRow entry={entry}/> }
    </ol>
    <nav class="row" aria-label="Pages">
      if before is not none { <a href="/activity">"Newest"</a> }
      if @page.next is some(next) { <a href="/activity?before={next}" class="end">"Older"</a> }
    </nav>
  </main>
}

view EntryRow(entry: Entry) {
  <li>
    <Avatar name={entry.byline.name}/>
    <div>
      <p class="entry">
        <b>{entry.byline.name}</b>
        " "
        if entry.release is some(change) {
          <a href="/cast/{change.actor_id}" class.danger={change.step != :signed}>{entry.what}</a>
        } else {
          "{entry.what}"
        }
      </p>
      <small><RelativeTime at={entry.byline.at} is_past={true}/></small>
    </div>
  </li>
}
