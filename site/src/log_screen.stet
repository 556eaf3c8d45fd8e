// Who did what, and when.
import locale
import ../../src/history { LogEntry }
import ./layout { Shell }

view LogScreen(before: Int? = none) at "/log" in Shell {
  live page = await Server.history.list(before)

  <title>"Log"</title>
  <header>
    <hgroup>
      <h1>"Log"</h1>
      <p>
        "Every change to the register or to someone's access, and each step of every inventory. Nobody can edit it."
      </p>
    </hgroup>
  </header>
  if @page.entries.is_empty() { <p class="empty">"Nothing has happened yet."</p> }
  <LogEntries entries={@page.entries}/>
  <nav class="row" aria-label="Pages">
    if before is not none { <a href="/log">"Newest entries"</a> }
    if @page.older is some(older) {
      <a href="/log?before={older}" class="end">"Older entries"</a>
    }
  </nav>
}

pub view LogEntries(entries: List<LogEntry>) {
  <ul class="list log">
    for entry in entries {
      <li>
        <div>
          <span>{entry.text}</span><small>"{entry.person} · {locale.date_time(entry.at)}"</small>
        </div>
      </li>
    }
  </ul>
}
