// Drafts, which only leaders and supervisors may look inside.
part of state

pub type Feedback = Text
  where not it.is_blank() and it.char_count() <= 200, "Say what's wrong, in up to 200 characters."

// A draft that isn't waiting has been sent back. `revision` goes up whenever the draft changes.
pub data SavedDraft {
  change: Change,
  reason: Note,
  sent_at: Moment,
  is_waiting: Bool = true,
  feedback: Feedback? = none,
  revision: Int = 1,
}

pub data DraftIndexes { rule: store.Index<Int> }

pub DraftIndexes is store.Indexes<Text, Private<SavedDraft>> {
  fn add_keys(edit self, _id: Text, stored: Private<SavedDraft>) {
    if stored.read_for_index(@rule).change.number() is some(number) { @rule.add_unique(number) }
  }
}

// ## Rules

fn check_drafts(before: State, after: State, edit tx: saved_state.Tx) {
  State { drafts, history, .. } = after
  is_supervisor = is_by_supervisor(tx)

  is_by_author = drafts.all_changes(before.drafts, (id, old_draft, new_draft) => {
    is_own = tx.role >= Role.leader.rank
      and (old_draft is none or old_draft?.owner == tx.user_id)
      and (new_draft is none or new_draft?.owner == tx.user_id)
    if is_own { return true }
    if not is_supervisor { return false }
    was = old_draft else return false

    // Someone else's draft is closed by approving it, or once it has been sent back.
    is_approved = history.get(id)?.deed is some(:approval(_)) and not before.history.has(id)
    kept = new_draft else return is_approved or not opened(was).is_waiting
    kept.owner == was.owner and is_only_sent_back(opened(was), opened(kept))
  })

  kept_authors = tx.keeps_rule("only its author words a draft", is_by_author)
  proved require kept_authors

  // An approval goes by the revision to notice a new reason, or a change that was changed back.
  is_counted = drafts.all_changes(before.drafts, (_, old_draft, new_draft) => {
    (some(was), some(now)) = (old_draft, new_draft) else return true
    opened(now).revision > opened(was).revision
  })

  kept_revisions = tx.keeps_rule("a draft's revision goes up whenever it changes", is_counted)
  proved require kept_revisions
}

// Only `State.rules` may call this, by the claim in main.stet.
fn opened(stored: Private<SavedDraft>) -> SavedDraft {
  stored.read(private_rows.read_as(stored.owner)) else never
}

// It lists what may differ, so a field that's added later is the author's alone.
fn is_only_sent_back(was: SavedDraft, now: SavedDraft) -> Bool {
  was.is_waiting
    and now.feedback is not none
    and now
      == SavedDraft { ..was, is_waiting: false, feedback: now.feedback, revision: now.revision }
}
