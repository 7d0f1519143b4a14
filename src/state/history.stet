// The history of approvals, renames and marks, in the words that each had at the time.
part of state

// It keeps the names of its choices and its people, since they may be changed later. One that an
// earlier release saved has only its people's ids.
pub data Approval {
  number: Int,
  before: Phrase?,
  after: Phrase?,
  reason: Text,
  author_id: Text,
  author_name: Text? = none,
  approver_id: Text,
  approver_name: Text? = none,
  approved_at: Moment,
}

pub type Renamed = person(id: Text) | choice(id: Int, kind: Kind)

// `renamer_name` is the one that they had just before.
pub data Rename {
  what: Renamed,
  old_name: Text,
  new_name: Text,
  renamer_id: Text,
  renamer_name: Text,
  renamed_at: Moment,
}

// A lot that's marked has no `before`, and one that's reopened has no `after`.
pub data Marking {
  lot_id: Int,
  lot: Label,
  before: PlanPhrase?,
  after: PlanPhrase?,
  marker_id: Text,
  marker_name: Text,
  marked_at: Moment,
}

pub type Deed = approval(Approval) | rename(Rename) | marking(Marking)

// `position` counts up, since two entries may have the same time. It's 0 in all those that an
// earlier release saved, which go by their times.
pub data SavedEntry { position: Int, deed: Deed }

pub SavedEntry is store.Row {
  version = 2
  fn upgrade(take old: Approval) -> SavedEntry { SavedEntry { position: 0, deed: :approval(old) } }
}

pub fn SavedEntry.made_at(self) -> Moment {
  match @deed {
    :approval(approval) => approval.approved_at
    :rename(rename) => rename.renamed_at
    :marking(marking) => marking.marked_at
  }
}

pub data EntryIndexes { order: store.Index<(Int, Moment)>, lot: store.Index<Int> }

pub EntryIndexes is store.Indexes<Text, SavedEntry> {
  fn add_keys(edit self, _id: Text, entry: SavedEntry) {
    @order.add((entry.position, entry.made_at()))
    if entry.deed is :marking(marking) { @lot.add(marking.lot_id) }
  }
}

// ## Adding an entry

pub fn State.record(edit self, id: Str, deed: Deed) {
  @history.insert(id, SavedEntry { position: @history.size() + 1, deed })
}

// Call this before the new name is saved.
pub fn State.record_rename(
  edit self,
  tx: saved_state.Tx,
  what: Renamed,
  old_name: Str,
  new_name: Str,
) {
  if old_name == new_name { return }
  rename = Rename {
    what,
    old_name,
    new_name,
    renamer_id: tx.user_id,
    renamer_name: @name_of(tx.user_id),
    renamed_at: tx.now,
  }

  @record(@next_rename_id(), :rename(rename))
}

// The rules find a change's rename by this, so one change can rename only one thing.
fn State.next_rename_id(self) -> Text { "rename {@history.size() + 1}" }

// Call this before the lot's mark is saved, or with no plan before it's removed.
pub fn State.record_marking(edit self, tx: saved_state.Tx, lot: Int, plan: Plan?) {
  was = @mark_on(lot, tx.now)?.plan
  if was == plan { return }
  marking = Marking {
    lot_id: lot,
    lot: @label_of(lot),
    before: was.map(it => @plan_phrase(it)),
    after: plan.map(it => @plan_phrase(it)),
    marker_id: tx.user_id,
    marker_name: @name_of(tx.user_id),
    marked_at: tx.now,
  }

  @record(@next_marking_id(), :marking(marking))
}

fn State.next_marking_id(self) -> Text { "marking {@history.size() + 1}" }

fn State.plan_phrase(self, plan: Plan) -> PlanPhrase {
  // The rules and the mutations both call this, so only these claims would notice a slip in it.
  claim @reads_as(plan.usual, result.usual) and result.own.size == plan.own.size
  claim every at in 0..plan.own.size {
    @choices.row(plan.own.key_at(at))?.label == result.own[at].vehicle
      and @reads_as(plan.own.value_at(at), result.own[at].replacement)
  }

  PlanPhrase {
    usual: @replacement_phrase(plan.usual),
    own: plan.own.map((vehicle, own) => OwnPhrase {
      vehicle: @label_of(vehicle),
      replacement: @replacement_phrase(own),
    }),
  }
}

spec fn State.reads_as(self, replacement: Replacement, phrase: ReplacementPhrase) -> Bool {
  phrase.note == replacement.note and match replacement.lot {
    some(id) => @choices.row(id) is some(saved) and phrase.lot == saved.label
    none => phrase.lot is none
  }
}

fn State.replacement_phrase(self, replacement: Replacement) -> ReplacementPhrase {
  ReplacementPhrase { lot: replacement.lot.map(id => @label_of(id)), note: replacement.note }
}

fn logs_rename(before: State, after: State, what: Renamed) -> Bool {
  id = before.next_rename_id()
  not before.history.has(id)
    and after.history.get(id)?.deed is some(:rename(it))
    and it.what == what
}

fn logs_marking(before: State, after: State, lot: Int) -> Bool {
  id = before.next_marking_id()
  not before.history.has(id)
    and after.history.get(id)?.deed is some(:marking(it))
    and it.lot_id == lot
}

fn State.current_name(self, what: Renamed) -> Text? {
  match what {
    :person(id) => @names.get(id)?.current
    :choice(id, kind) => if @choices.get(id) is some(saved) and saved.kind == kind {
      saved.label.name
    } else {
      none
    }
  }
}
