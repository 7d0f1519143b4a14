// Who asked for each change to the rules, and who approved it.
import server/backend { User }
import ../share/book { Phrase }
import ./access
import ./account
import ./state { State }

pub data Entry {
  key id: Text,
  number: Int,
  before: Phrase?,
  after: Phrase?,
  reason: Text,
  author: Text,
  approver: Text,
  approved_at: Moment,
}

// `next` is the cursor for the following page, if there is one.
pub data HistoryPage { entries: List<Entry>, next: Text? }

const page_size = 25

// The newest come first.
export query list(user: User, db: State, cursor: Text?) -> HistoryPage {
  page = access.approvals(db, user, cursor else "", page_size)
  entries = page.items.map(((id, approval)) => Entry {
    id,
    number: approval.number,
    before: approval.before,
    after: approval.after,
    reason: approval.reason,
    author: account.name_of(db, approval.author_id),
    approver: account.name_of(db, approval.approver_id),
    approved_at: approval.approved_at,
  })

  HistoryPage { entries, next: page.next }
}
