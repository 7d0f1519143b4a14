// What the server saves, and the rules that every change has to follow. Each subject has a file in
// state/.
import unicode
import server/members
import server/private_rows { Private }
import server/saved_state
import server/store
import ../share/book { Phrase }
import ../share/change { Change }
import ../share/choice { Kind, Label }
import ../share/mark { Mark, OwnPhrase, Plan, PlanPhrase, Replacement, ReplacementPhrase }
import ../share/rule { Note, Wording }
import ./roles { Role }

part state/book, state/drafts, state/history, state/marks, state/names, state/today

// This is as long as the crew's day can be, on the night that the clocks go back.
pub const longest_work_day = 25h

pub type State {
  pub names: store.Table<Text, SavedName> = store.Table(),  // by user id
  pub choices: store.Table<Int, SavedChoice, store.InMemory, ChoiceIndexes> = store.Table(),
  pub last_choice_id: Int = 0,
  pub readonly approved: store.Table<Int, SavedRule, store.InMemory, RuleIndexes> = store.Table(),
  pub today: Announcement? = none,

  // These are by lot. One that has ended stays until `drop_ended_marks`.
  pub marks: store.Table<Int, Mark> = store.Table(),

  // What each lot's mark said when it was last taken off. It only counts by way of `last_plan`.
  pub last_plans: store.Table<Int, Plan> = store.Table(),

  // A draft's owner is its author.
  pub drafts: store.Table<Text, Private<SavedDraft>, store.InMemory, DraftIndexes> = store.Table(),

  // An approval is kept under its draft's id, and the rest under `next_rename_id` or
  // `next_marking_id`.
  pub history: store.Table<Text, SavedEntry, store.InMemory, EntryIndexes> = store.Table(),
}

pub State is store.Tables

// ## The store and its rules

pub const database = saved_state.Database<State>.new()

// Users sign in with an email address that they've shown is theirs. Their session is in a cookie.
pub const store_options: saved_state.Options = saved_state.Options {
  members: members.Options {
    token_transport: :cookie,
    names: :confirmed_emails,
    top_role: Role.supervisor.rank,  // A supervisor who leaves can be removed by another.
  },
}

pub State is saved_state.Stored {
  keeps_members = true
  keeps_jobs = true
  staff_role = Role.supervisor.rank

  // This runs after every change, and nothing is saved if a rule is broken. Each `proved require`
  // shows that no mutation can break its rule.
  fn rules(before: State, after: State, edit tx: saved_state.Tx) {
    State {
      names,
      choices,
      last_choice_id: _,
      approved,
      today,
      marks,
      last_plans,
      drafts,
      history,
    } = after

    is_supervisor = tx.role >= Role.supervisor.rank

    only_own_name = names.all_changes(before.names, (member_id, _, _) => member_id == tx.user_id)
    tx.guard_rule("only a supervisor sets someone else's name", only_own_name or is_supervisor)

    are_names_kept = names.all_old_rows(before.names, _ => false)
    kept_people = tx.keeps_rule("only a supervisor changes a name", is_supervisor or are_names_kept)
    proved require kept_people

    are_earliest_names_kept = names.all_changes(before.names, (_, was, now) => {
      was is none or now is none or now?.earliest == was?.earliest
    })

    kept_earliest_names =
      tx.keeps_rule("the earliest name on record never changes", are_earliest_names_kept)
    proved require kept_earliest_names

    is_book_unchanged = choices.all_changes(before.choices, (_, _, _) => false)
      and approved.all_changes(before.approved, (_, _, _) => false)
      and today == before.today
      and marks.all_changes(before.marks, (_, _, _) => false)
    kept_book = tx.keeps_rule(
      "only a supervisor changes what attendants see",
      is_supervisor or is_book_unchanged,
    )
    proved require kept_book

    is_as_drafted = approved.all_changes(before.approved, (number, old_rule, new_rule) => {
      saved = new_rule else return false
      stored = before.drafts.get(saved.draft_id) else return false
      draft = opened(stored)
      says_that = match draft.change {
        :add(wording) => old_rule is none and saved.wording == wording
        :reword(rule) => rule.number == number and saved.wording == rule.wording
        :retire(retired) => retired == number and saved.wording is none
      }

      says_that and draft.is_waiting and not drafts.has(saved.draft_id)
    })

    kept_wording = tx.keeps_rule("a rule changes only as a waiting draft says", is_as_drafted)
    proved require kept_wording

    stays_retired = approved.all_old_rows(before.approved, saved => saved.wording is not none)
    tx.guard_rule("a retired rule's number is never used again", stays_retired)

    // A preview gives new rules numbers below zero, and its proof needs those to be free.
    is_numbered = approved.all_changes(before.approved, (number, _, _) => number >= 1)
    tx.guard_rule("rules are numbered from 1", is_numbered)

    is_recorded = approved.all_changes(before.approved, (number, _, new_rule) => {
      saved = new_rule else return false
      some(:approval(approval)) = history.get(saved.draft_id)?.deed else return false
      is_new = not before.history.has(saved.draft_id)
      is_new and approval.number == number and approval.approver_id == tx.user_id
    })

    kept_record = tx.keeps_rule("every approval is in the history", is_recorded)
    proved require kept_record

    are_people_logged = names.all_changes(before.names, (id, old_row, new_row) => {
      (some(was), some(now)) = (old_row, new_row) else return true
      was.current == now.current or logs_rename(before, after, :person(id))
    })

    are_choices_logged = choices.all_changes(before.choices, (id, old_row, new_row) => {
      (some(was), some(now)) = (old_row, new_row) else return true
      was.label.name == now.label.name or logs_rename(before, after, :choice(id, was.kind))
    })

    kept_renames =
      tx.keeps_rule("every rename is in the history", are_people_logged and are_choices_logged)
    proved require kept_renames

    are_marks_logged = marks.all_changes(before.marks, (lot, _, _) => {
      before.mark_on(lot, tx.now)?.plan == after.mark_on(lot, tx.now)?.plan
        or logs_marking(before, after, lot)
    })

    kept_markings = tx.keeps_rule("every change to a mark is in the history", are_marks_logged)
    proved require kept_markings

    keeps_marked_choices = choices.all_changes(before.choices, (id, _, new_choice) => {
      new_choice is not none or after.lot_whose_mark_names(id) is none
    })

    kept_marked = tx.keeps_rule("a choice stays listed while a mark names it", keeps_marked_choices)
    proved require kept_marked

    is_choice_removed = not choices.all_changes(before.choices, (_, _, now) => now is not none)
    are_old_marks_kept =
      marks.all_changes(before.marks, (lot, _, _) => keeps_last_mark(before, after, lot, tx.now))
    are_last_plans_kept = last_plans.all_changes(before.last_plans, (lot, _, _) => {
      keeps_last_mark(before, after, lot, tx.now)
    })

    kept_last_marks = tx.keeps_rule(
      "only a new mark or a removal from a list changes a last mark",
      (are_old_marks_kept and are_last_plans_kept) or is_choice_removed,
    )
    proved require kept_last_marks

    if not tx.skips_proof {
      proved require if before.has_no_circles() { after.has_no_circles() }
    }

    end_in_time = marks.all_new_values(
      before.marks,
      it => it.until,
      until => until <= tx.now + longest_work_day,
    )
    kept_ends = tx.keeps_rule("a mark ends within 25 hours", end_in_time)
    proved require kept_ends

    is_event_in_time =
      today == before.today or (today?.until else tx.now) <= tx.now + longest_work_day
    kept_event_end = tx.keeps_rule("today's event ends within 25 hours", is_event_in_time)
    proved require kept_event_end

    is_history_fixed = history.all_old_rows(before.history, _ => false)
    kept_history = tx.keeps_rule("the history never changes", is_history_fixed)
    proved require kept_history

    is_truthful = history.all_changes(before.history, (id, _, new_entry) => {
      entry = new_entry else return false
      is_so = match entry.deed {
        :approval(approval) => {
          stored = before.drafts.get(id) else return false
          approved.get(approval.number)?.draft_id == id
            and approval.author_id == stored.owner
            and approval.author_name == before.name_of(stored.owner)
            and approval.approver_name == before.name_of(tx.user_id)
            and approval.reason == opened(stored).reason
        }
        :rename(rename) => {
          id == before.next_rename_id()
            and rename.old_name != rename.new_name
            and rename.old_name == before.current_name(rename.what)
            and rename.new_name == after.current_name(rename.what)
            and rename.renamer_id == tx.user_id
            and rename.renamer_name == before.name_of(tx.user_id)
        }
        :marking(marking) => {
          was = before.mark_on(marking.lot_id, tx.now)?.plan
          now = after.mark_on(marking.lot_id, tx.now)?.plan
          id == before.next_marking_id()
            and was != now
            and marking.lot == before.label_of(marking.lot_id)
            and marking.before == was.map(it => before.plan_phrase(it))
            and marking.after == now.map(it => before.plan_phrase(it))
            and marking.marker_id == tx.user_id
            and marking.marker_name == before.name_of(tx.user_id)
        }
      }

      is_so and entry.made_at() == tx.now and entry.position == before.history.size() + 1
    })

    kept_truth = tx.keeps_rule("the history tells only of what was done, as it was", is_truthful)
    proved require kept_truth

    is_by_author = drafts.all_changes(before.drafts, (id, old_draft, new_draft) => {
      is_own = tx.role >= Role.leader.rank
        and (old_draft is none or old_draft?.owner == tx.user_id)
        and (new_draft is none or new_draft?.owner == tx.user_id)
      if is_own { return true }
      if not is_supervisor { return false }
      was = old_draft else return false

      // Someone else's draft is closed by approving it, or once it has been sent back.
      is_approved = history.get(id)?.deed is some(:approval(_)) and not before.history.has(id)
      kept = new_draft else return is_approved or not opened(was).is_waiting
      kept.owner == was.owner and is_only_sent_back(opened(was), opened(kept))
    })

    kept_authors = tx.keeps_rule("only its author words a draft", is_by_author)
    proved require kept_authors

    // An approval goes by the revision to notice a new reason, or a change that was changed back.
    is_counted = drafts.all_changes(before.drafts, (_, old_draft, new_draft) => {
      (some(was), some(now)) = (old_draft, new_draft) else return true
      opened(now).revision > opened(was).revision
    })

    kept_revisions = tx.keeps_rule("a draft's revision goes up whenever it changes", is_counted)
    proved require kept_revisions
  }

  // These are proved too, and a release tests them on the rows that it starts with.
  fn invariants(before: State, after: State, edit checks: saved_state.Checks) {
    State { choices, approved, .. } = after
    names_listed_choices = approved.all_new_values(
      before.approved,
      saved => saved.wording,
      said => { after.lists_all_of(said else return true) },
    )
    kept_names =
      checks.keeps_rule("a rule names choices from the right lists", names_listed_choices)
    proved require kept_names

    keeps_named_choices = choices.all_changes(before.choices, (id, old_choice, new_choice) => {
      old_choice is none
        or new_choice?.kind == old_choice?.kind
        or approved.count_by(it => it.choice, id) == 0
    })

    kept_choices =
      checks.keeps_rule("a choice stays listed while a rule names it", keeps_named_choices)
    proved require kept_choices

    // Together they cover every rule, so the index misses none that names a choice.
    proved require if before.is_valid() and checks.have_passed() { after.is_valid() }
  }
}

pub proof fn new_state_is_valid() {
  claim State {}.is_valid()
  claim State {}.has_no_circles()
}
