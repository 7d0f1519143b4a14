// The history of approvals, renames and marks, in the words that each had at the time.
part of state

// It keeps the names of its choices and its people, since they may be changed later. One that an
// earlier release saved has only its people's ids.
pub data Approval {
  number: Int,
  before: Phrase?,
  after: Phrase?,
  reason: Text,
  author_id: Text,
  author_name: Text? = none,
  approver_id: Text,
  approver_name: Text? = none,
  approved_at: Moment,
}

pub type Renamed = person(id: Text) | choice(id: Int, kind: Kind)

// `renamer_name` is the one that they had just before.
pub data Rename {
  what: Renamed,
  old_name: Text,
  new_name: Text,
  renamer_id: Text,
  renamer_name: Text,
  renamed_at: Moment,
}

// A lot that's marked has no `before`, and one that's reopened has no `after`.
pub data Marking {
  lot_id: Int,
  lot: Label,
  before: PlanPhrase?,
  after: PlanPhrase?,
  marker_id: Text,
  marker_name: Text,
  marked_at: Moment,
}

pub type Deed = approval(Approval) | rename(Rename) | marking(Marking)

// `position` counts up, since two entries may have the same time. It's 0 in all those that an
// earlier release saved, which go by their times.
pub data SavedEntry { position: Int, deed: Deed }

pub SavedEntry is store.Row {
  version = 2
  fn upgrade(take old: Approval) -> SavedEntry { SavedEntry { position: 0, deed: :approval(old) } }
}

pub fn SavedEntry.made_at(self) -> Moment {
  match @deed {
    :approval(approval) => approval.approved_at
    :rename(rename) => rename.renamed_at
    :marking(marking) => marking.marked_at
  }
}

pub data EntryIndexes { order: store.Index<(Int, Moment)>, lot: store.Index<Int> }

pub EntryIndexes is store.Indexes<Text, SavedEntry> {
  fn add_keys(edit self, _id: Text, entry: SavedEntry) {
    @order.add((entry.position, entry.made_at()))
    if entry.deed is :marking(marking) { @lot.add(marking.lot_id) }
  }
}

// ## Adding an entry

pub fn State.record(edit self, id: Str, deed: Deed) {
  @history.insert(id, SavedEntry { position: @history.size() + 1, deed })
}

// Call this before the new name is saved.
pub fn State.record_rename(
  edit self,
  tx: saved_state.Tx,
  what: Renamed,
  old_name: Str,
  new_name: Str,
) {
  if old_name == new_name { return }
  rename = Rename {
    what,
    old_name,
    new_name,
    renamer_id: tx.user_id,
    renamer_name: @name_of(tx.user_id),
    renamed_at: tx.now,
  }

  @record(@next_rename_id(), :rename(rename))
}

// The rules find a change's rename by this, so one change can rename only one thing.
fn State.next_rename_id(self) -> Text { "rename {@history.size() + 1}" }

// Call this before the lot's mark is saved, or with no plan before it's removed.
pub fn State.record_marking(edit self, tx: saved_state.Tx, lot: Int, plan: Plan?) {
  was = @mark_on(lot, tx.now)?.plan
  if was == plan { return }
  marking = Marking {
    lot_id: lot,
    lot: @label_of(lot),
    before: was.map(it => @plan_phrase(it)),
    after: plan.map(it => @plan_phrase(it)),
    marker_id: tx.user_id,
    marker_name: @name_of(tx.user_id),
    marked_at: tx.now,
  }

  @record(@next_marking_id(), :marking(marking))
}

fn State.next_marking_id(self) -> Text { "marking {@history.size() + 1}" }

fn State.plan_phrase(self, plan: Plan) -> PlanPhrase {
  // The rules and the mutations both call this, so only these claims would notice a slip in it.
  claim @reads_as(plan.usual, result.usual) and result.own.size == plan.own.size
  claim every at in 0..plan.own.size {
    @choices.row(plan.own.key_at(at))?.label == result.own[at].vehicle
      and @reads_as(plan.own.value_at(at), result.own[at].replacement)
  }

  plan.phrase(id => @label_of(id))
}

spec fn State.reads_as(self, replacement: Replacement, phrase: ReplacementPhrase) -> Bool {
  phrase.note == replacement.note and match replacement.lot {
    some(id) => @choices.row(id) is some(saved) and phrase.lot == saved.label
    none => phrase.lot is none
  }
}

// ## Rules

fn check_deeds_are_recorded(before: State, after: State, edit tx: saved_state.Tx) {
  State { names, choices, approved, marks, history, .. } = after

  is_recorded = approved.all_changes(before.approved, (number, _, new_rule) => {
    saved = new_rule else return false
    some(:approval(approval)) = history.get(saved.draft_id)?.deed else return false
    is_new = not before.history.has(saved.draft_id)
    is_new and approval.number == number and approval.approver_id == tx.user_id
  })

  kept_record = tx.keeps_rule("every approval is in the history", is_recorded)
  proved require kept_record

  are_people_logged = names.all_changes(before.names, (id, old_row, new_row) => {
    (some(was), some(now)) = (old_row, new_row) else return true
    was.current == now.current or logs_rename(before, after, :person(id))
  })

  are_choices_logged = choices.all_changes(before.choices, (id, old_row, new_row) => {
    (some(was), some(now)) = (old_row, new_row) else return true
    was.label.name == now.label.name or logs_rename(before, after, :choice(id, was.kind))
  })

  kept_renames =
    tx.keeps_rule("every rename is in the history", are_people_logged and are_choices_logged)
  proved require kept_renames

  are_marks_logged = marks.all_changes(before.marks, (lot, _, _) => {
    before.mark_on(lot, tx.now)?.plan == after.mark_on(lot, tx.now)?.plan
      or logs_marking(before, after, lot)
  })

  kept_markings = tx.keeps_rule("every change to a mark is in the history", are_marks_logged)
  proved require kept_markings
}

fn check_entries_are_true(before: State, after: State, edit tx: saved_state.Tx) {
  State { approved, history, .. } = after

  is_history_fixed = history.all_old_rows(before.history, _ => false)
  kept_history = tx.keeps_rule("the history never changes", is_history_fixed)
  proved require kept_history

  is_truthful = history.all_changes(before.history, (id, _, new_entry) => {
    entry = new_entry else return false
    is_so = match entry.deed {
      :approval(approval) => {
        stored = before.drafts.get(id) else return false
        approved.get(approval.number)?.draft_id == id
          and approval.author_id == stored.owner
          and approval.author_name == before.name_of(stored.owner)
          and approval.approver_name == before.name_of(tx.user_id)
          and approval.reason == opened(stored).reason
      }
      :rename(rename) => {
        id == before.next_rename_id()
          and rename.old_name != rename.new_name
          and rename.old_name == before.current_name(rename.what)
          and rename.new_name == after.current_name(rename.what)
          and rename.renamer_id == tx.user_id
          and rename.renamer_name == before.name_of(tx.user_id)
      }
      :marking(marking) => {
        was = before.mark_on(marking.lot_id, tx.now)?.plan
        now = after.mark_on(marking.lot_id, tx.now)?.plan
        id == before.next_marking_id()
          and was != now
          and marking.lot == before.label_of(marking.lot_id)
          and marking.before == was.map(it => before.plan_phrase(it))
          and marking.after == now.map(it => before.plan_phrase(it))
          and marking.marker_id == tx.user_id
          and marking.marker_name == before.name_of(tx.user_id)
      }
    }

    is_so and entry.made_at() == tx.now and entry.position == before.history.size() + 1
  })

  kept_truth = tx.keeps_rule("the history tells only of what was done, as it was", is_truthful)
  proved require kept_truth
}

fn logs_rename(before: State, after: State, what: Renamed) -> Bool {
  id = before.next_rename_id()
  not before.history.has(id)
    and after.history.get(id)?.deed is some(:rename(it))
    and it.what == what
}

fn logs_marking(before: State, after: State, lot: Int) -> Bool {
  id = before.next_marking_id()
  not before.history.has(id)
    and after.history.get(id)?.deed is some(:marking(it))
    and it.lot_id == lot
}

fn State.current_name(self, what: Renamed) -> Text? {
  match what {
    :person(id) => @names.get(id)?.current
    :choice(id, kind) => if @choices.get(id) is some(saved) and saved.kind == kind {
      saved.label.name
    } else {
      none
    }
  }
}
