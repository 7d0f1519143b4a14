// Every approval, rename and mark, newest first.
import icons { Icon }
import locale
import ../../src/history { Entry, ShownApproval, ShownMarking, ShownRename }
import ./labels { BeforeAndAfter, PlanText }
import ./layout { Shell }

view HistoryScreen(cursor: Text? = none) at "/history" in Shell {
  live page = await Server.history.list(cursor)

  <title>"History"</title>
  <hgroup>
    <h1>"History"</h1>
    <p>
      "Every change to the rules, in the words that were approved, every rename and every full lot."
    </p>
  </hgroup>
  if @page.entries.is_empty() {
    <div class="empty">
      <Icon name={icons.history}/><h2>"Nothing has been approved or renamed yet"</h2>
    </div>
  }
  <ol class="history">
    for entry in @page.entries { <EntryRow entry={entry}/> }
  </ol>
  <nav class="row" aria-label="Pages">
    if cursor is not none { <a href="/history">"Newest"</a> }
    if @page.next is some(next) { <a href="/history?cursor={next}" class="end">"Older"</a> }
  </nav>
}

view EntryRow(entry: Entry) {
  <li>
    <div>
      <b>{title_of(entry)}</b>
      <small class="muted">{locale.date_time(entry.made_at)}</small>
    </div>
    <div class="what">
      match entry.deed {
        :approval(approval) => <ApprovalText approval={approval}/>
        :rename(rename) => <RenameText rename={rename}/>
        :marking(marking) => <MarkingText marking={marking}/>
      }
    </div>
  </li>
}

fn title_of(entry: Entry) -> Text {
  match entry.deed {
    :approval(it) if it.before is none => "Rule {it.number} added"
    :approval(it) if it.after is none => "Rule {it.number} retired"
    :approval(it) => "Rule {it.number} changed"
    :rename(it) => "{it.kind?.title else "Person"} renamed"
    :marking(it) if it.before is none => "Lot marked full"
    :marking(it) if it.after is none => "Lot reopened"
    :marking(_) => "Mark changed"
  }
}

view ApprovalText(approval: ShownApproval) {
  <BeforeAndAfter before={approval.before} after={approval.after}/>
  <small class="muted">
    "Written by {approval.author}, approved by {approval.approver}."
    if not approval.reason.is_blank() { " Why: {approval.reason}" }
  </small>
}

view RenameText(rename: ShownRename) {
  <p>
    "{rename.renamer} renamed "
    if rename.kind is some(kind) { "the {kind.name} " }
    <strong>{rename.old_name}</strong>
    " to "
    <strong>{rename.new_name}</strong>
    "."
  </p>
}

view MarkingText(marking: ShownMarking) {
  if marking.before is some(was) {
    <p>
      "{marking.marker} {if marking.after is none { "reopened" } else { "changed the mark on" }} "
      <strong>{marking.lot.name}</strong>
      "."
    </p>
    <dl class="sides">
      <dt>"Before"</dt>
      <dd><PlanText plan={was}/></dd>
      if marking.after is some(now) {
        <dt>"After"</dt>
        <dd><PlanText plan={now}/></dd>
      }
    </dl>
  } else if marking.after is some(now) {
    <p>"{marking.marker} marked " <strong>{marking.lot.name}</strong> " full."</p>
    <PlanText plan={now}/>
  }
}
