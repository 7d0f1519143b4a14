// Every approval, newest first.
import icons { Icon }
import locale
import ../../src/history { Entry }
import ./labels { BeforeAndAfter }
import ./layout { Shell }

view HistoryScreen(cursor: Text? = none) at "/history" in Shell {
  live page = await Server.history.list(cursor)

  <title>"History"</title>
  <hgroup>
    <h1>"History"</h1>
    <p>"Every change to the rules, in the words that were approved."</p>
  </hgroup>
  if @page.entries.is_empty() {
    <div class="empty"><Icon name={icons.history}/><h2>"Nothing has been approved yet"</h2></div>
  }
  <ol class="history">
    for entry in @page.entries { <EntryRow entry={entry}/> }
  </ol>
  <nav class="row" aria-label="Pages">
    if cursor is not none { <a href="/history">"Newest"</a> }
    if @page.next is some(next) { <a href="/history?cursor={next}" class="end">"Older"</a> }
  </nav>
}

view EntryRow(entry: Entry) {
  live verb = if entry.before is none {
    "added"
  } else if entry.after is none {
    "retired"
  } else {
    "changed"
  }

  <li>
    <div>
      <b>"Rule {entry.number} {@verb}"</b>
      <small class="muted">{locale.date_time(entry.approved_at)}</small>
    </div>
    <div class="what">
      <BeforeAndAfter before={entry.before} after={entry.after}/>
      <small class="muted">
        "Written by {entry.author}, approved by {entry.approver}."
        if not entry.reason.is_blank() { " Why: {entry.reason}" }
      </small>
    </div>
  </li>
}
