// Who asked for each change to the rules, and who approved it.
import server/backend { User }
import ../share/book { Phrase }
import ./access
import ./state { Approval, State }

pub data Entry {
  key id: Text,
  number: Int,
  before: Phrase?,
  after: Phrase?,
  reason: Text,
  author: Text,
  approver: Text,
  approved_at: Moment,
}

// `next` is the cursor for the following page, if there is one.
pub data HistoryPage { entries: List<Entry>, next: Text? }

const page_size = 25

// The newest come first.
export query list(user: User, db: State, cursor: Text?) -> HistoryPage {
  page = access.approvals(db, user, cursor else "", page_size)
  HistoryPage { entries: page.items.map(((id, saved)) => shown(db, id, saved)), next: page.next }
}

fn shown(db: State, id: Str, approval: Approval) -> Entry {
  Entry {
    id,
    number: approval.number,
    before: approval.before,
    after: approval.after,
    reason: approval.reason,
    author: approval.author_name else earliest_name(db, approval.author_id),
    approver: approval.approver_name else earliest_name(db, approval.approver_id),
    approved_at: approval.approved_at,
  }
}

fn earliest_name(db: State, user_id: Str) -> Text { db.names.get(user_id)?.earliest else "" }

// What an entry says depends only on its own row and on its people's earliest names, and
// `State.rules` lets neither change.
pub proof fn an_entry_reads_the_same(then: State, now: State, id: Text, approval: Approval) {
  require every person in [approval.author_id, approval.approver_id] {
    then.names.row(person)?.earliest == now.names.row(person)?.earliest
  }

  claim shown(then, id, approval) == shown(now, id, approval)
}
