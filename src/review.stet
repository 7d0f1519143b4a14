// A supervisor's decision on a draft.
import calls { Seen }
import server/backend { User }
import server/private_rows { Private }
import ./drafts { Proposal }
import ./state { SavedDraft, SavedRule, State }

pub type Feedback = state.Feedback

// Returns the rule's number.
export mutation approve(user: User, edit db: State, seen: Seen<Proposal>) -> Int {
  draft = drafts.as_seen(db, user, seen, :review)
  asked = draft.saved.change
  drafts.check_makes_sense(db, asked)  // Its twin may have been approved since it was written.

  number = asked.number() else (db.approved.size() + 1)
  saved = SavedRule { wording: asked.wording(), draft_id: draft.id }
  if asked is :add(_) { db.approved.insert(number, saved) } else { db.approved.put(number, saved) }
  db.drafts.remove(draft.id)
  number
}

export mutation send_back(user: User, edit db: State, seen: Seen<Proposal>, feedback: Feedback) {
  draft = drafts.as_seen(db, user, seen, :review)
  returned = SavedDraft {
    ..draft.saved,
    is_waiting: false,
    feedback,
    revision: draft.saved.revision + 1,
  }

  db.drafts.put(draft.id, Private(draft.author_id, returned))
}
