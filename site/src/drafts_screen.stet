// Every open draft. This is where a supervisor approves them.
import icons { Icon }
import ../../src/drafts
import ./approve_pause { approve_pause }
import ./draft_card { DraftCard }
import ./layout { Shell }

view DraftsScreen() at "/drafts" in Shell {
  live book = await Server.drafts.workbook()
  live all = await Server.drafts.list()
  live pause = approve_pause(@all, @book)

  <title>"Drafts"</title>
  <header>
    <hgroup>
      <h1>"Drafts"</h1>
      <p>"Attendants see none of this until a supervisor approves the exact wording."</p>
    </hgroup>
    <a class="button" href="/rules/new"><Icon name={icons.plus}/>"New rule"</a>
  </header>
  if @all.is_empty() {
    <div class="empty"><Icon name={icons.clipboard_check}/><h2>"Nothing is waiting"</h2></div>
  }
  <div class="stack" tabindex="-1">
    for draft in @all key draft.proposal.id {
      <DraftCard book={@book} draft={draft} is_paused={@pause.is_on}/>
    }
  </div>
}
