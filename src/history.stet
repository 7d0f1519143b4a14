// Who asked for each change to the rules and who approved it, who renamed what, and who marked a
// lot full.
import server/backend { User }
import ../share/book { Phrase }
import ../share/choice { Kind, Label }
import ../share/mark { PlanPhrase }
import ./access
import ./state { SavedEntry, State }

pub data ShownApproval {
  number: Int,
  before: Phrase?,
  after: Phrase?,
  reason: Text,
  author: Text,
  approver: Text,
}

// `kind` is none for a person.
pub data ShownRename { kind: Kind?, old_name: Text, new_name: Text, renamer: Text }

pub data ShownMarking { lot: Label, before: PlanPhrase?, after: PlanPhrase?, marker: Text }

pub type ShownDeed = approval(ShownApproval) | rename(ShownRename) | marking(ShownMarking)

pub data Entry { key id: Text, made_at: Moment, deed: ShownDeed }

// `next` is the cursor for the following page, if there is one.
pub data HistoryPage { entries: List<Entry>, next: Text? }

const page_size = 25

// The newest come first.
export query list(user: User, db: State, cursor: Text?) -> HistoryPage {
  page = access.history_page(db, user, cursor else "", page_size)
  HistoryPage { entries: page.items.map(((id, saved)) => shown(db, id, saved)), next: page.next }
}

fn shown(db: State, id: Str, saved: SavedEntry) -> Entry {
  deed: ShownDeed = match saved.deed {
    :approval(approval) => :approval(ShownApproval {
      number: approval.number,
      before: approval.before,
      after: approval.after,
      reason: approval.reason,
      author: approval.author_name else earliest_name(db, approval.author_id),
      approver: approval.approver_name else earliest_name(db, approval.approver_id),
    })
    :rename(rename) => :rename(ShownRename {
      kind: if rename.what is :choice(_, kind) { kind } else { none },
      old_name: rename.old_name,
      new_name: rename.new_name,
      renamer: rename.renamer_name,
    })
    :marking(marking) => :marking(ShownMarking {
      lot: marking.lot,
      before: marking.before,
      after: marking.after,
      marker: marking.marker_name,
    })
  }

  Entry { id, made_at: saved.made_at(), deed }
}

fn earliest_name(db: State, user_id: Str) -> Text { db.names.get(user_id)?.earliest else "" }

// What an entry says depends only on its own row and on its people's earliest names, and
// `State.rules` lets neither change.
pub proof fn an_entry_reads_the_same(then: State, now: State, id: Text, saved: SavedEntry) {
  require if saved.deed is :approval(approval) {
    every person in [approval.author_id, approval.approver_id] {
      then.names.row(person)?.earliest == now.names.row(person)?.earliest
    }
  }

  claim shown(then, id, saved) == shown(now, id, saved)
}
