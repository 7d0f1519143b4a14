// Every approval and rename, newest first.
import icons { Icon }
import locale
import ../../src/history { Entry, ShownApproval, ShownRename }
import ./labels { BeforeAndAfter }
import ./layout { Shell }

view HistoryScreen(cursor: Text? = none) at "/history" in Shell {
  live page = await Server.history.list(cursor)

  <title>"History"</title>
  <hgroup>
    <h1>"History"</h1>
    <p>"Every change to the rules, in the words that were approved, and every rename."</p>
  </hgroup>
  if @page.entries.is_empty() {
    <div class="empty">
      <Icon name={icons.history}/><h2>"Nothing has been approved or renamed yet"</h2>
    </div>
  }
  <ol class="history">
    for entry in @page.entries { <EntryRow entry={entry}/> }
  </ol>
  <nav class="row" aria-label="Pages">
    if cursor is not none { <a href="/history">"Newest"</a> }
    if @page.next is some(next) { <a href="/history?cursor={next}" class="end">"Older"</a> }
  </nav>
}

view EntryRow(entry: Entry) {
  <li>
    <div>
      <b>{title_of(entry)}</b>
      <small class="muted">{locale.date_time(entry.made_at)}</small>
    </div>
    <div class="what">
      match entry.deed {
        :approval(approval) => <ApprovalText approval={approval}/>
        :rename(rename) => <RenameText rename={rename}/>
      }
    </div>
  </li>
}

fn title_of(entry: Entry) -> Text {
  match entry.deed {
    :approval(it) if it.before is none => "Rule {it.number} added"
    :approval(it) if it.after is none => "Rule {it.number} retired"
    :approval(it) => "Rule {it.number} changed"
    :rename(it) => "{it.kind?.title else "Person"} renamed"
  }
}

view ApprovalText(approval: ShownApproval) {
  <BeforeAndAfter before={approval.before} after={approval.after}/>
  <small class="muted">
    "Written by {approval.author}, approved by {approval.approver}."
    if not approval.reason.is_blank() { " Why: {approval.reason}" }
  </small>
}

view RenameText(rename: ShownRename) {
  <p>
    "{rename.renamer} renamed "
    if rename.kind is some(kind) { "the {kind.name} " }
    <strong>{rename.old_name}</strong>
    " to "
    <strong>{rename.new_name}</strong>
    "."
  </p>
}
