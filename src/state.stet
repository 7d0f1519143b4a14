// What the server saves, and the rules that every change has to follow.
import unicode
import server/members
import server/private_rows { Private }
import server/saved_state
import server/store
import ../share/book { Phrase }
import ../share/change { Change }
import ../share/choice { Kind, Label }
import ../share/mark { Mark, OwnPhrase, Plan, PlanPhrase, Replacement, ReplacementPhrase }
import ../share/rule { Note, Wording }
import ./roles { Role }

pub type UserName = Text
  where not it.is_blank() and it.char_count() <= 100, "Enter a name of up to 100 characters."

// `earliest` is the oldest name on record. It stands in for the names that an approval lacks.
pub data SavedName { current: UserName, earliest: UserName }

pub SavedName is store.Row {
  version = 2
  fn upgrade(take old: UserName) -> SavedName { SavedName(old) }
}

pub fn SavedName.new(name: UserName) -> SavedName { SavedName { current: name, earliest: name } }

// A list is shown in the order of `position`.
pub data SavedChoice { kind: Kind, label: Label, position: Int }

pub data ChoiceIndexes { name: store.Index<(Text, Text)> }

pub ChoiceIndexes is store.Indexes<Int, SavedChoice> {
  fn add_keys(edit self, _id: Int, saved: SavedChoice) {
    @name.add_unique((saved.kind.name, unicode.name_key(saved.label.name)))
  }
}

// A retired rule has no wording. Its row stays, so that its number is never used again. `draft_id`
// is the draft that was last approved for it.
pub data SavedRule { wording: Wording?, draft_id: Text }

pub data RuleIndexes { choice: store.Index<Int> }

pub RuleIndexes is store.Indexes<Int, SavedRule> {
  fn add_keys(edit self, _number: Int, saved: SavedRule) {
    wording = saved.wording else return
    if wording.pass is some(id) { @choice.add(id) }
    if wording.vehicle is some(id) { @choice.add(id) }
    if wording.event is some(id) { @choice.add(id) }
    @choice.add(wording.lot)
  }
}

pub type Feedback = Text
  where not it.is_blank() and it.char_count() <= 200, "Say what's wrong, in up to 200 characters."

// A draft that isn't waiting has been sent back. `revision` goes up whenever the draft changes.
pub data SavedDraft {
  change: Change,
  reason: Note,
  sent_at: Moment,
  is_waiting: Bool = true,
  feedback: Feedback? = none,
  revision: Int = 1,
}

pub data DraftIndexes { rule: store.Index<Int> }

pub DraftIndexes is store.Indexes<Text, Private<SavedDraft>> {
  fn add_keys(edit self, _id: Text, stored: Private<SavedDraft>) {
    if stored.read_for_index(@rule).change.number() is some(number) { @rule.add_unique(number) }
  }
}

// It keeps the names of its choices and its people, since they may be changed later. One that an
// earlier release saved has only its people's ids.
pub data Approval {
  number: Int,
  before: Phrase?,
  after: Phrase?,
  reason: Text,
  author_id: Text,
  author_name: Text? = none,
  approver_id: Text,
  approver_name: Text? = none,
  approved_at: Moment,
}

pub type Renamed = person(id: Text) | choice(id: Int, kind: Kind)

// `renamer_name` is the one that they had just before.
pub data Rename {
  what: Renamed,
  old_name: Text,
  new_name: Text,
  renamer_id: Text,
  renamer_name: Text,
  renamed_at: Moment,
}

// A lot that's marked has no `before`, and one that's reopened has no `after`.
pub data Marking {
  lot_id: Int,
  lot: Label,
  before: PlanPhrase?,
  after: PlanPhrase?,
  marker_id: Text,
  marker_name: Text,
  marked_at: Moment,
}

pub type Deed = approval(Approval) | rename(Rename) | marking(Marking)

// `position` counts up, since two entries may have the same time. It's 0 in all those that an
// earlier release saved, which go by their times.
pub data SavedEntry { position: Int, deed: Deed }

pub SavedEntry is store.Row {
  version = 2
  fn upgrade(take old: Approval) -> SavedEntry { SavedEntry { position: 0, deed: :approval(old) } }
}

pub fn SavedEntry.made_at(self) -> Moment {
  match @deed {
    :approval(approval) => approval.approved_at
    :rename(rename) => rename.renamed_at
    :marking(marking) => marking.marked_at
  }
}

pub data EntryIndexes { order: store.Index<(Int, Moment)>, lot: store.Index<Int> }

pub EntryIndexes is store.Indexes<Text, SavedEntry> {
  fn add_keys(edit self, _id: Text, entry: SavedEntry) {
    @order.add((entry.position, entry.made_at()))
    if entry.deed is :marking(marking) { @lot.add(marking.lot_id) }
  }
}

pub data Announcement { event: Int, until: Moment }

// This is as long as the crew's day can be, on the night that the clocks go back.
pub const longest_work_day = 25h

pub type State {
  pub names: store.Table<Text, SavedName> = store.Table(),  // by user id
  pub choices: store.Table<Int, SavedChoice, store.InMemory, ChoiceIndexes> = store.Table(),
  pub last_choice_id: Int = 0,
  pub readonly approved: store.Table<Int, SavedRule, store.InMemory, RuleIndexes> = store.Table(),
  pub today: Announcement? = none,

  // These are by lot. One that has ended stays until `drop_ended_marks`.
  pub marks: store.Table<Int, Mark> = store.Table(),

  // What each lot's mark said when it was last taken off. It only counts by way of `last_plan`.
  pub last_plans: store.Table<Int, Plan> = store.Table(),

  // A draft's owner is its author.
  pub drafts: store.Table<Text, Private<SavedDraft>, store.InMemory, DraftIndexes> = store.Table(),

  // An approval is kept under its draft's id, and the rest under `next_rename_id` or
  // `next_marking_id`.
  pub history: store.Table<Text, SavedEntry, store.InMemory, EntryIndexes> = store.Table(),
}

pub State is store.Tables

// This is the only way to change an approved rule, and a claim in main.stet says who may call it.
// Returns the rule's number.
pub fn State.publish(edit self, draft_id: Str, asked: Change) -> Int {
  number = asked.number() else (@approved.size() + 1)
  saved = SavedRule { wording: asked.wording(), draft_id }
  if asked is :add(_) { @approved.insert(number, saved) } else { @approved.put(number, saved) }
  number
}

pub fn State.name_of(self, user_id: Str) -> Text {
  // The rules and the mutations both call this, so only this claim would notice a slip in it.
  claim if @names.row(user_id) is some(saved) { result == saved.current }

  @names.get(user_id)?.current else ""
}

// Gives someone their name, or a new one. Returns the name that they have now, which stays as it
// was if `name` only differs by its outer spaces.
pub fn State.set_name(edit self, tx: saved_state.Tx, user_id: Str, name: UserName) -> UserName {
  saved = @names.get(user_id) else {
    @names.insert(user_id, SavedName(name))
    return name
  }

  if unicode.trim(name) == unicode.trim(saved.current) { return saved.current }
  @record_rename(tx, :person(user_id), saved.current, name)
  @names.put(user_id, SavedName { ..saved, current: name })
  name
}

// Call this before the new name is saved.
pub fn State.record_rename(
  edit self,
  tx: saved_state.Tx,
  what: Renamed,
  old_name: Str,
  new_name: Str,
) {
  if old_name == new_name { return }
  rename = Rename {
    what,
    old_name,
    new_name,
    renamer_id: tx.user_id,
    renamer_name: @name_of(tx.user_id),
    renamed_at: tx.now,
  }

  @record(@next_rename_id(), :rename(rename))
}

pub fn State.record(edit self, id: Str, deed: Deed) {
  @history.insert(id, SavedEntry { position: @history.size() + 1, deed })
}

// The rules find a change's rename by this, so one change can rename only one thing.
fn State.next_rename_id(self) -> Text { "rename {@history.size() + 1}" }

// ## Full lots

pub fn State.mark_on(self, lot: Int, now: Moment) -> Mark? {
  // The rules and the mutations both call this, so only this claim would notice a slip in it.
  claim result == (if @marks.row(lot) is some(it) and now < it.until { some(it) } else { none })

  saved = try @marks.get(lot)
  if now < saved.until { saved } else { none }
}

// What the lot's newest mark says, whether it's still on or not. For an open lot, that's its last
// mark, so nothing has to be saved at the moment that a mark ends.
pub fn State.last_plan(self, lot: Int) -> Plan? {
  // The rules and the mutations both call this, so only this claim would notice a slip in it.
  claim result == (if @marks.row(lot) is some(it) { some(it.plan) } else { @last_plans.row(lot) })

  if @marks.get(lot) is some(saved) { saved.plan } else { @last_plans.get(lot) }
}

pub fn State.take_mark_off(edit self, lot: Int) {
  saved = @marks.get(lot) else return
  @marks.remove(lot)
  @last_plans.put(lot, saved.plan)
}

// Call this before a change that an ended mark would get in the way of. Then no such mark can come
// back if the server's clock is put back.
pub fn State.drop_ended_marks(edit self, now: Moment) {
  claim identical(self, State { ..old self, marks: @marks, last_plans: @last_plans })
  claim every lot: Int { @marks.row(lot) == (old self).mark_on(lot, now) }
  claim every lot: Int { @last_plan(lot) == (old self).last_plan(lot) }

  for lot in @marks.all().keys() {
    if @mark_on(lot, now) is none { @take_mark_off(lot) }
  }
}

// Call this when a choice is removed, after `drop_ended_marks`.
pub fn State.trim_last_plans(edit self, choice_id: Int) {
  claim identical(self, State { ..old self, last_plans: @last_plans })
  claim every lot: Int {
    is_what_remains(@last_plans.row(lot), (old self).last_plans.row(lot), lot, choice_id)
  }

  lots = @last_plans.all().keys()
  for at, lot in lots {
    invariant every other: Int {
      (left, was) = (@last_plans.row(other), (old self).last_plans.row(other))
      if lots[..at].has(other) {
        is_what_remains(left, was, other, choice_id)
      } else {
        identical(left, was)
      }
    }

    plan = @last_plans.get(lot) else never
    if lot == choice_id or plan.has_replacement(choice_id) {
      @last_plans.remove(lot)
    } else if plan.own.has(choice_id) {
      @last_plans.put(lot, Plan { ..plan, own: plan.own.filter((it, _) => it != choice_id) })
    }
  }
}

// A last mark is forgotten if it names the lot that's removed. Otherwise it loses only the removed
// vehicle's own replacement.
pub spec fn is_what_remains(left: Plan?, before: Plan?, lot: Int, removed: Int) -> Bool {
  was = before else return left is none
  if lot == removed or mark.sends_to(was, removed) { return left is none }
  left is some(now) and now.usual == was.usual and every vehicle: Int {
    now.own.get(vehicle) == (if vehicle == removed { none } else { was.own.get(vehicle) })
  }
}

pub fn State.lot_whose_mark_names(self, choice_id: Int) -> Int? {
  claim (result is none) == (every lot: Int {
    if @marks.row(lot) is some(it) { lot != choice_id and not it.plan.names(choice_id) }
  })

  @marks.all().to_list().first_where(((lot, it)) => lot == choice_id or it.plan.names(choice_id))?.0
}

// Call this before the lot's mark is saved, or with no plan before it's removed.
pub fn State.record_marking(edit self, tx: saved_state.Tx, lot: Int, plan: Plan?) {
  was = @mark_on(lot, tx.now)?.plan
  if was == plan { return }
  marking = Marking {
    lot_id: lot,
    lot: @label_of(lot),
    before: was.map(it => @plan_phrase(it)),
    after: plan.map(it => @plan_phrase(it)),
    marker_id: tx.user_id,
    marker_name: @name_of(tx.user_id),
    marked_at: tx.now,
  }

  @record(@next_marking_id(), :marking(marking))
}

fn State.next_marking_id(self) -> Text { "marking {@history.size() + 1}" }

fn State.plan_phrase(self, plan: Plan) -> PlanPhrase {
  // The rules and the mutations both call this, so only these claims would notice a slip in it.
  claim @reads_as(plan.usual, result.usual) and result.own.size == plan.own.size
  claim every at in 0..plan.own.size {
    @choices.row(plan.own.key_at(at))?.label == result.own[at].vehicle
      and @reads_as(plan.own.value_at(at), result.own[at].replacement)
  }

  PlanPhrase {
    usual: @replacement_phrase(plan.usual),
    own: plan.own.map((vehicle, own) => OwnPhrase {
      vehicle: @label_of(vehicle),
      replacement: @replacement_phrase(own),
    }),
  }
}

spec fn State.reads_as(self, replacement: Replacement, phrase: ReplacementPhrase) -> Bool {
  phrase.note == replacement.note and match replacement.lot {
    some(id) => @choices.row(id) is some(saved) and phrase.lot == saved.label
    none => phrase.lot is none
  }
}

fn State.replacement_phrase(self, replacement: Replacement) -> ReplacementPhrase {
  ReplacementPhrase { lot: replacement.lot.map(id => @label_of(id)), note: replacement.note }
}

pub fn State.label_of(self, choice_id: Int) -> Label {
  claim @choices.row(choice_id)?.label == result

  @choices.get(choice_id)?.label else panic("a mark only names listed choices")
}

// ## The store and its rules

pub const database = saved_state.Database<State>.new()

// Users sign in with an email address that they've shown is theirs. Their session is in a cookie.
pub const store_options: saved_state.Options = saved_state.Options {
  members: members.Options {
    token_transport: :cookie,
    names: :confirmed_emails,
    top_role: Role.supervisor.rank,  // A supervisor who leaves can be removed by another.
  },
}

pub State is saved_state.Stored {
  keeps_members = true
  keeps_jobs = true
  staff_role = Role.supervisor.rank

  // This runs after every change, and nothing is saved if a rule is broken. Each `proved require`
  // shows that no mutation can break its rule.
  fn rules(before: State, after: State, edit tx: saved_state.Tx) {
    State {
      names,
      choices,
      last_choice_id: _,
      approved,
      today,
      marks,
      last_plans,
      drafts,
      history,
    } = after

    is_supervisor = tx.role >= Role.supervisor.rank

    only_own_name = names.all_changes(before.names, (member_id, _, _) => member_id == tx.user_id)
    tx.guard_rule("only a supervisor sets someone else's name", only_own_name or is_supervisor)

    are_names_kept = names.all_old_rows(before.names, _ => false)
    kept_people = tx.keeps_rule("only a supervisor changes a name", is_supervisor or are_names_kept)
    proved require kept_people

    are_earliest_names_kept = names.all_changes(before.names, (_, was, now) => {
      was is none or now is none or now?.earliest == was?.earliest
    })

    kept_earliest_names =
      tx.keeps_rule("the earliest name on record never changes", are_earliest_names_kept)
    proved require kept_earliest_names

    is_book_unchanged = choices.all_changes(before.choices, (_, _, _) => false)
      and approved.all_changes(before.approved, (_, _, _) => false)
      and today == before.today
      and marks.all_changes(before.marks, (_, _, _) => false)
    kept_book = tx.keeps_rule(
      "only a supervisor changes what attendants see",
      is_supervisor or is_book_unchanged,
    )
    proved require kept_book

    is_as_drafted = approved.all_changes(before.approved, (number, old_rule, new_rule) => {
      saved = new_rule else return false
      stored = before.drafts.get(saved.draft_id) else return false
      draft = opened(stored)
      says_that = match draft.change {
        :add(wording) => old_rule is none and saved.wording == wording
        :reword(rule) => rule.number == number and saved.wording == rule.wording
        :retire(retired) => retired == number and saved.wording is none
      }

      says_that and draft.is_waiting and not drafts.has(saved.draft_id)
    })

    kept_wording = tx.keeps_rule("a rule changes only as a waiting draft says", is_as_drafted)
    proved require kept_wording

    stays_retired = approved.all_old_rows(before.approved, saved => saved.wording is not none)
    tx.guard_rule("a retired rule's number is never used again", stays_retired)

    // A preview gives new rules numbers below zero, and its proof needs those to be free.
    is_numbered = approved.all_changes(before.approved, (number, _, _) => number >= 1)
    tx.guard_rule("rules are numbered from 1", is_numbered)

    is_recorded = approved.all_changes(before.approved, (number, _, new_rule) => {
      saved = new_rule else return false
      some(:approval(approval)) = history.get(saved.draft_id)?.deed else return false
      is_new = not before.history.has(saved.draft_id)
      is_new and approval.number == number and approval.approver_id == tx.user_id
    })

    kept_record = tx.keeps_rule("every approval is in the history", is_recorded)
    proved require kept_record

    are_people_logged = names.all_changes(before.names, (id, old_row, new_row) => {
      (some(was), some(now)) = (old_row, new_row) else return true
      was.current == now.current or logs_rename(before, after, :person(id))
    })

    are_choices_logged = choices.all_changes(before.choices, (id, old_row, new_row) => {
      (some(was), some(now)) = (old_row, new_row) else return true
      was.label.name == now.label.name or logs_rename(before, after, :choice(id, was.kind))
    })

    kept_renames =
      tx.keeps_rule("every rename is in the history", are_people_logged and are_choices_logged)
    proved require kept_renames

    are_marks_logged = marks.all_changes(before.marks, (lot, _, _) => {
      before.mark_on(lot, tx.now)?.plan == after.mark_on(lot, tx.now)?.plan
        or logs_marking(before, after, lot)
    })

    kept_markings = tx.keeps_rule("every change to a mark is in the history", are_marks_logged)
    proved require kept_markings

    keeps_marked_choices = choices.all_changes(before.choices, (id, _, new_choice) => {
      new_choice is not none or after.lot_whose_mark_names(id) is none
    })

    kept_marked = tx.keeps_rule("a choice stays listed while a mark names it", keeps_marked_choices)
    proved require kept_marked

    is_choice_removed = not choices.all_changes(before.choices, (_, _, now) => now is not none)
    are_old_marks_kept =
      marks.all_changes(before.marks, (lot, _, _) => keeps_last_mark(before, after, lot, tx.now))
    are_last_plans_kept = last_plans.all_changes(before.last_plans, (lot, _, _) => {
      keeps_last_mark(before, after, lot, tx.now)
    })

    kept_last_marks = tx.keeps_rule(
      "only a new mark or a removal from a list changes a last mark",
      (are_old_marks_kept and are_last_plans_kept) or is_choice_removed,
    )
    proved require kept_last_marks

    if not tx.skips_proof {
      proved require if before.has_no_circles() { after.has_no_circles() }
    }

    end_in_time = marks.all_new_values(
      before.marks,
      it => it.until,
      until => until <= tx.now + longest_work_day,
    )
    kept_ends = tx.keeps_rule("a mark ends within 25 hours", end_in_time)
    proved require kept_ends

    is_event_in_time =
      today == before.today or (today?.until else tx.now) <= tx.now + longest_work_day
    kept_event_end = tx.keeps_rule("today's event ends within 25 hours", is_event_in_time)
    proved require kept_event_end

    is_history_fixed = history.all_old_rows(before.history, _ => false)
    kept_history = tx.keeps_rule("the history never changes", is_history_fixed)
    proved require kept_history

    is_truthful = history.all_changes(before.history, (id, _, new_entry) => {
      entry = new_entry else return false
      is_so = match entry.deed {
        :approval(approval) => {
          stored = before.drafts.get(id) else return false
          approved.get(approval.number)?.draft_id == id
            and approval.author_id == stored.owner
            and approval.author_name == before.name_of(stored.owner)
            and approval.approver_name == before.name_of(tx.user_id)
            and approval.reason == opened(stored).reason
        }
        :rename(rename) => {
          id == before.next_rename_id()
            and rename.old_name != rename.new_name
            and rename.old_name == before.current_name(rename.what)
            and rename.new_name == after.current_name(rename.what)
            and rename.renamer_id == tx.user_id
            and rename.renamer_name == before.name_of(tx.user_id)
        }
        :marking(marking) => {
          was = before.mark_on(marking.lot_id, tx.now)?.plan
          now = after.mark_on(marking.lot_id, tx.now)?.plan
          id == before.next_marking_id()
            and was != now
            and marking.lot == before.label_of(marking.lot_id)
            and marking.before == was.map(it => before.plan_phrase(it))
            and marking.after == now.map(it => before.plan_phrase(it))
            and marking.marker_id == tx.user_id
            and marking.marker_name == before.name_of(tx.user_id)
        }
      }

      is_so and entry.made_at() == tx.now and entry.position == before.history.size() + 1
    })

    kept_truth = tx.keeps_rule("the history tells only of what was done, as it was", is_truthful)
    proved require kept_truth

    is_by_author = drafts.all_changes(before.drafts, (id, old_draft, new_draft) => {
      is_own = tx.role >= Role.leader.rank
        and (old_draft is none or old_draft?.owner == tx.user_id)
        and (new_draft is none or new_draft?.owner == tx.user_id)
      if is_own { return true }
      if not is_supervisor { return false }
      was = old_draft else return false

      // Someone else's draft is closed by approving it, or once it has been sent back.
      is_approved = history.get(id)?.deed is some(:approval(_)) and not before.history.has(id)
      kept = new_draft else return is_approved or not opened(was).is_waiting
      kept.owner == was.owner and is_only_sent_back(opened(was), opened(kept))
    })

    kept_authors = tx.keeps_rule("only its author words a draft", is_by_author)
    proved require kept_authors

    // An approval goes by the revision to notice a new reason, or a change that was changed back.
    is_counted = drafts.all_changes(before.drafts, (_, old_draft, new_draft) => {
      (some(was), some(now)) = (old_draft, new_draft) else return true
      opened(now).revision > opened(was).revision
    })

    kept_revisions = tx.keeps_rule("a draft's revision goes up whenever it changes", is_counted)
    proved require kept_revisions
  }

  // These are proved too, and a release tests them on the rows that it starts with.
  fn invariants(before: State, after: State, edit checks: saved_state.Checks) {
    State { choices, approved, .. } = after
    names_listed_choices = approved.all_new_values(
      before.approved,
      saved => saved.wording,
      said => { after.lists_all_of(said else return true) },
    )
    kept_names =
      checks.keeps_rule("a rule names choices from the right lists", names_listed_choices)
    proved require kept_names

    keeps_named_choices = choices.all_changes(before.choices, (id, old_choice, new_choice) => {
      old_choice is none
        or new_choice?.kind == old_choice?.kind
        or approved.count_by(it => it.choice, id) == 0
    })

    kept_choices =
      checks.keeps_rule("a choice stays listed while a rule names it", keeps_named_choices)
    proved require kept_choices

    // Together they cover every rule, so the index misses none that names a choice.
    proved require if before.is_valid() and checks.have_passed() { after.is_valid() }
  }
}

pub spec fn State.is_valid(self) -> Bool {
  every number: Int {
    if @approved.row(number)?.wording is some(wording) { @lists_all_of(wording) }
  }
}

pub spec fn State.has_no_circles(self) -> Bool {
  every lots: List<Int> { not @go_round(lots) }
}

// Each of these lots has a mark that sends some vehicle to one of them.
pub spec fn State.go_round(self, lots: [Int]) -> Bool {
  not lots.is_empty() and every lot in lots {
    @marks.row(lot) is some(it) and any next in lots { mark.sends_to(it.plan, next) }
  }
}

pub proof fn new_state_is_valid() {
  claim State {}.is_valid()
  claim State {}.has_no_circles()
}

// Only `State.rules` may call this, by the claim in main.stet.
fn opened(stored: Private<SavedDraft>) -> SavedDraft {
  stored.read(private_rows.read_as(stored.owner)) else never
}

fn logs_rename(before: State, after: State, what: Renamed) -> Bool {
  id = before.next_rename_id()
  not before.history.has(id)
    and after.history.get(id)?.deed is some(:rename(it))
    and it.what == what
}

fn logs_marking(before: State, after: State, lot: Int) -> Bool {
  id = before.next_marking_id()
  not before.history.has(id)
    and after.history.get(id)?.deed is some(:marking(it))
    and it.lot_id == lot
}

fn keeps_last_mark(before: State, after: State, lot: Int, now: Moment) -> Bool {
  after.mark_on(lot, now) is not none or after.last_plan(lot) == before.last_plan(lot)
}

fn State.current_name(self, what: Renamed) -> Text? {
  match what {
    :person(id) => @names.get(id)?.current
    :choice(id, kind) => if @choices.get(id) is some(saved) and saved.kind == kind {
      saved.label.name
    } else {
      none
    }
  }
}

// It lists what may differ, so a field that's added later is the author's alone.
fn is_only_sent_back(was: SavedDraft, now: SavedDraft) -> Bool {
  was.is_waiting
    and now.feedback is not none
    and now
      == SavedDraft { ..was, is_waiting: false, feedback: now.feedback, revision: now.revision }
}

pub fn State.lists_all_of(self, wording: Wording) -> Bool {
  // The invariant and the mutations both call this, so only this claim would notice a slip in it.
  claim result
    == ((if wording.pass is some(id) { @choices.row(id)?.kind == :pass })
      and (if wording.vehicle is some(id) { @choices.row(id)?.kind == :vehicle })
      and (if wording.event is some(id) { @choices.row(id)?.kind == :event })
      and @choices.row(wording.lot)?.kind == :lot)

  @is_open_or_listed(wording.pass, :pass)
    and @is_open_or_listed(wording.vehicle, :vehicle)
    and @is_open_or_listed(wording.event, :event)
    and @is_open_or_listed(wording.lot, :lot)
}

fn State.is_open_or_listed(self, choice_id: Int?, kind: Kind) -> Bool {
  id = choice_id else return true
  @choices.get(id)?.kind == kind
}
