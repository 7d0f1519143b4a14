// What the server saves, and the rules that every change has to follow.
import unicode
import server/members
import server/saved_state
import server/store
import ../share/choice { Kind, Label }
import ./roles { Role }

pub type UserName = Text
  where not it.is_blank() and it.char_count() <= 100, "Enter a name of up to 100 characters."

// A list is shown in the order of `position`.
pub data SavedChoice { kind: Kind, label: Label, position: Int }

pub data ChoiceIndexes { name: store.Index<(Text, Text)> }

pub ChoiceIndexes is store.Indexes<Int, SavedChoice> {
  fn add_keys(edit self, _id: Int, saved: SavedChoice) {
    @name.add_unique((saved.kind.name, unicode.name_key(saved.label.name)))
  }
}

pub type State {
  pub names: store.Table<Text, UserName> = store.Table(),  // by user id
  pub choices: store.Table<Int, SavedChoice, store.InMemory, ChoiceIndexes> = store.Table(),
  pub last_choice_id: Int = 0,
}

pub State is store.Tables

pub const database = saved_state.Database<State>.new()

// Users sign in with an email address that they've shown is theirs. Their session is in a cookie.
pub const store_options: saved_state.Options = saved_state.Options {
  members: members.Options {
    token_transport: :cookie,
    names: :confirmed_emails,
    top_role: Role.supervisor.rank,  // A supervisor who leaves can be removed by another.
  },
}

pub State is saved_state.Stored {
  keeps_members = true
  keeps_jobs = true
  staff_role = Role.supervisor.rank

  // This runs after every change, and nothing is saved if a rule is broken. Each `proved require`
  // shows that no mutation can break its rule.
  fn rules(before: State, after: State, edit tx: saved_state.Tx) {
    State { names, choices, last_choice_id: _ } = after
    is_supervisor = tx.role >= Role.supervisor.rank

    only_own_name = names.all_changes(before.names, (member_id, _, _) => member_id == tx.user_id)
    tx.guard_rule("only a supervisor sets someone else's name", only_own_name or is_supervisor)

    is_book_unchanged = choices.all_changes(before.choices, (_, _, _) => false)
    kept_book = tx.keeps_rule(
      "only a supervisor changes what attendants see",
      is_supervisor or is_book_unchanged,
    )
    proved require kept_book
  }
}
