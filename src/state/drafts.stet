// Drafts, which only leaders and supervisors may look inside.
part of state

pub type Feedback = Text
  where not it.is_blank() and it.char_count() <= 200, "Say what's wrong, in up to 200 characters."

// A draft that isn't waiting has been sent back. `revision` goes up whenever the draft changes.
pub data SavedDraft {
  change: Change,
  reason: Note,
  sent_at: Moment,
  is_waiting: Bool = true,
  feedback: Feedback? = none,
  revision: Int = 1,
}

pub data DraftIndexes { rule: store.Index<Int> }

pub DraftIndexes is store.Indexes<Text, Private<SavedDraft>> {
  fn add_keys(edit self, _id: Text, stored: Private<SavedDraft>) {
    if stored.read_for_index(@rule).change.number() is some(number) { @rule.add_unique(number) }
  }
}

// Only `State.rules` may call this, by the claim in main.stet.
fn opened(stored: Private<SavedDraft>) -> SavedDraft {
  stored.read(private_rows.read_as(stored.owner)) else never
}

// It lists what may differ, so a field that's added later is the author's alone.
fn is_only_sent_back(was: SavedDraft, now: SavedDraft) -> Bool {
  was.is_waiting
    and now.feedback is not none
    and now
      == SavedDraft { ..was, is_waiting: false, feedback: now.feedback, revision: now.revision }
}
