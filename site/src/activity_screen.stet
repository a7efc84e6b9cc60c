// Who did what, newest first.
import avatar { Avatar }
import widgets/relative_time { RelativeTime }
import ../../src/activity { Entry }
import ./shell { Shell }

view ActivityScreen(before: Text? = none) at "/activity" in Shell {
  live page = await Server.activity.newest(before)

  <title>"Activity"</title>
  <main class="flow narrow">
    <h1>"Activity"</h1>
    if @page.entries.is_empty() { <p class="empty">"Nothing has happened yet."</p> }
    <ol class="list">
      for entry in @page.entries { <EntryRow entry={entry}/> }
    </ol>
    <nav class="row" aria-label="Pages">
      if before is not none { <a href="/activity">"Newest"</a> }
      if @page.next is some(next) { <a href="/activity?before={next}" class="end">"Older"</a> }
    </nav>
  </main>
}

view EntryRow(entry: Entry) {
  <li>
    <Avatar name={entry.byline.name}/>
    <div>
      <p class="entry">
        <b>{entry.byline.name}</b>
        " "
        if entry.release is some(change) {
          <a href="/cast/{change.actor_id}" class.danger={change.step != :signed}>{entry.what}</a>
        } else if entry.sign_out is some(change) {
          <a href="/cast/{change.actor_id}" class.danger={change.step != :signed}>{entry.what}</a>
          if change.step is :reopened(cause) { " when they {cause}" }
        } else {
          "{entry.what}"
        }
      </p>
      if entry.wordings is some(wordings) {
        <dl class="rewording">
          <Wording label="Before" words={wordings.before}/>
          <Wording label="After" words={wordings.after}/>
        </dl>
      }
      <small><RelativeTime at={entry.byline.at} is_past={true}/></small>
    </div>
  </li>
}

view Wording(label: Str, words: Str) {
  <dt>{label}</dt>
  if words.is_blank() { <dd class="muted">"No words"</dd> } else { <dd class="script">{words}</dd> }
}
