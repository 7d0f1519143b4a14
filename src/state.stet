// What the server saves, and the rules that every change has to follow. Each subject has a file in
// state/.
import json { Json }
import unicode
import server/members
import server/private_rows { Private }
import server/saved_state
import server/store
import ../share/book { Phrase }
import ../share/change { Change }
import ../share/choice { Kind, Label }
import ../share/mark { Mark, Plan, PlanPhrase, Replacement, ReplacementPhrase }
import ../share/rule { Note, Wording }
import ./roles { Role }

part state/book, state/drafts, state/history, state/marks, state/names, state/today

// This is as long as the crew's day can be, on the night that the clocks go back.
pub const longest_work_day = 25h

pub type State {
  pub names: store.Table<Text, SavedName> = store.Table(),  // by user id
  pub choices: store.Table<Int, SavedChoice, store.InMemory, ChoiceIndexes> = store.Table(),
  pub last_choice_id: Int = 0,
  pub readonly approved: store.Table<Int, SavedRule, store.InMemory, RuleIndexes> = store.Table(),
  pub today: Announcement? = none,

  // These are by lot. One that has ended stays until `drop_ended_marks`.
  pub marks: store.Table<Int, Mark> = store.Table(),

  // What each lot's mark said when it was last taken off. It only counts by way of `last_plan`.
  pub last_plans: store.Table<Int, Plan> = store.Table(),

  // A draft's owner is its author.
  pub drafts: store.Table<Text, Private<SavedDraft>, store.InMemory, DraftIndexes> = store.Table(),

  // An approval is kept under its draft's id, and the rest under `next_rename_id` or
  // `next_marking_id`.
  pub history: store.Table<Text, SavedEntry, store.InMemory, EntryIndexes> = store.Table(),
}

pub State is store.Tables

// ## The store and its rules

pub const database = saved_state.Database<State>.new()

// Users sign in with an email address that they've shown is theirs. Their session is in a cookie.
pub const store_options: saved_state.Options = saved_state.Options {
  members: members.Options {
    token_transport: :cookie,
    names: :confirmed_emails,
    top_role: Role.supervisor.rank,  // A supervisor who leaves can be removed by another.
  },
}

pub State is saved_state.Stored {
  keeps_members = true
  keeps_jobs = true
  staff_role = Role.supervisor.rank

  // This runs after every change, and nothing is saved if a rule is broken. Each `proved require`
  // shows that no mutation can break its rule. Those in the `check_` functions are only passed on
  // to the mutations because this function has one of its own.
  fn rules(before: State, after: State, edit tx: saved_state.Tx) {
    // A new table won't compile until it's listed here.
    State {
      names: _,
      choices,
      last_choice_id: _,
      approved,
      today,
      marks,
      last_plans: _,
      drafts: _,
      history: _,
    } = after

    check_names(before, after, edit tx)

    is_unchanged = choices.all_changes(before.choices, (_, _, _) => false)
      and approved.all_changes(before.approved, (_, _, _) => false)
      and today == before.today
      and marks.all_changes(before.marks, (_, _, _) => false)
    kept_book = tx.keeps_rule(
      "only a supervisor changes what attendants see",
      is_by_supervisor(tx) or is_unchanged,
    )
    proved require kept_book

    check_approved_rules(before, after, edit tx)
    check_deeds_are_recorded(before, after, edit tx)
    check_entries_are_true(before, after, edit tx)
    check_marks(before, after, edit tx)
    check_todays_event(before, after, edit tx)
    check_drafts(before, after, edit tx)
  }

  // These are proved too, and a release tests them on the rows that it starts with.
  fn invariants(before: State, after: State, edit checks: saved_state.Checks) {
    check_listed_choices(before, after, edit checks)

    // Together its checks cover every rule, so the index misses none that names a choice.
    proved require if before.is_valid() and checks.have_passed() { after.is_valid() }
  }
}

fn is_by_supervisor(tx: saved_state.Tx) -> Bool { tx.role >= Role.supervisor.rank }

pub proof fn new_state_is_valid() {
  claim State {}.is_valid()
  claim State {}.has_no_circles()
}
