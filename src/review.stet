// A supervisor's decision on a draft.
import calls { Seen }
import server/backend { Tx, User }
import server/private_rows { Private }
import ./drafts { Proposal }
import ./state { Approval, SavedDraft, SavedRule, State }

pub type Feedback = state.Feedback

// Returns the rule's number.
export mutation approve(user: User, edit db: State, edit tx: Tx, seen: Seen<Proposal>) -> Int {
  // Attendants get just the wording that was in front of the supervisor, under the same number.
  claim if succeeds {
    db.approved.row(result) is some(published) and match seen.value.change {
      :add(wording) => published.wording == wording
      :reword(rule) => result == rule.number and published.wording == rule.wording
      :retire(retired) => result == retired and published.wording is none
    }
  }

  draft = drafts.as_seen(db, user, seen, :review)
  asked = draft.saved.change
  drafts.check_makes_sense(db, asked)  // Its twin may have been approved since it was written.

  number = asked.number() else (db.approved.size() + 1)
  saved = SavedRule { wording: asked.wording(), draft_id: draft.id }
  if asked is :add(_) { db.approved.insert(number, saved) } else { db.approved.put(number, saved) }
  db.drafts.remove(draft.id)

  // The words come from the browser, but `as_seen` has found them to be the draft's own.
  db.history.insert(draft.id, Approval {
    number,
    before: seen.value.before,
    after: seen.value.after,
    reason: draft.saved.reason,
    author_id: draft.author_id,
    approver_id: tx.user_id,
    approved_at: tx.now,
  })

  number
}

export mutation send_back(user: User, edit db: State, seen: Seen<Proposal>, feedback: Feedback) {
  draft = drafts.as_seen(db, user, seen, :review)
  returned = SavedDraft {
    ..draft.saved,
    is_waiting: false,
    feedback,
    revision: draft.saved.revision + 1,
  }

  db.drafts.put(draft.id, Private(draft.author_id, returned))
}
