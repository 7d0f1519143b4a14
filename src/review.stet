// A supervisor's decision on a draft.
import calls { Seen }
import server/backend { Tx, User }
import server/private_rows { Private }
import ../share/book { Book }
import ../share/coverage { Problem }
import ./access
import ./drafts { Proposal }
import ./review_spec { harms_only, is_published, is_waiting_as, reads_as }
import ./state { Approval, SavedDraft, State }

pub type Feedback = state.Feedback

// `warned_of` has the conflicts and gaps that the supervisor has accepted. Returns the rule's
// number.
export mutation approve(
  user: User,
  edit db: State,
  edit tx: Tx,
  seen: Seen<Proposal>,
  warned_of: List<Problem> = [],
) -> Int {
  // Attendants get just the wording that was in front of the supervisor, under the same number.
  claim if succeeds { is_published(seen.value.change, result, old db, db) }

  // The words that the supervisor read are that wording's, by the names that its choices have now.
  claim if succeeds { reads_as(seen.value.change.wording(), seen.value.after, db) }

  // What they read as "Before" is the wording that's replaced, and the history keeps both as read.
  claim if succeeds and (old db).is_valid() {
    reads_as((old db).approved.row(result)?.wording, seen.value.before, old db)
  }

  claim if succeeds {
    db.history.row(seen.value.id)?.deed is some(:approval(entry))
      and entry.before == seen.value.before
      and entry.after == seen.value.after
  }

  // It's refused unless the draft is still waiting, at the revision that was seen.
  claim if succeeds { is_waiting_as(seen.value, old db) }

  // It opens no conflict or gap but those, however far behind the supervisor's page was.
  claim if succeeds {
    harms_only(warned_of, access.approved_book(old db), access.approved_book(db))
  }

  // Nothing comes along with it unseen.
  claim if succeeds {
    db.drafts.differs_only_at(old db.drafts, seen.value.id)
      and identical(db.choices, old db.choices)
      and db.today == old db.today
  }

  draft = drafts.as_seen(db, user, seen, :review)
  asked = draft.saved.change
  drafts.check_makes_sense(db, asked)  // Its twin may have been approved since it was written.

  book_before = access.approved_book(db)
  number = db.publish(draft.id, asked)
  db.drafts.remove(draft.id)

  // The words come from the browser, but `as_seen` has found them to be the draft's own.
  approval = Approval {
    number,
    before: seen.value.before,
    after: seen.value.after,
    reason: draft.saved.reason,
    author_id: draft.author_id,
    author_name: db.name_of(draft.author_id),
    approver_id: tx.user_id,
    approver_name: db.name_of(tx.user_id),
    approved_at: tx.now,
  }

  db.record(draft.id, :approval(approval))

  check_warned(warned_of, book_before, access.approved_book(db))  // A refusal saves nothing.
  number
}

fn check_warned(warned_of: [Problem], before: Book, after: Book) {
  claim if succeeds { harms_only(warned_of, before, after) }

  (accepted, earlier) = (Set.of(warned_of), Set.of(coverage.problems(before)))
  if not coverage.problems(after).all(found => accepted.has(found) or earlier.has(found)) {
    fail calls.invalid(
      "This would now cause a conflict or a gap that you weren't warned of. Read it again."
    )
  }
}

export mutation send_back(user: User, edit db: State, seen: Seen<Proposal>, feedback: Feedback) {
  draft = drafts.as_seen(db, user, seen, :review)
  returned = SavedDraft {
    ..draft.saved,
    is_waiting: false,
    feedback,
    revision: draft.saved.revision + 1,
  }

  db.drafts.put(draft.id, Private(draft.author_id, returned))
}
