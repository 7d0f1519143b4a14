// People's names.
part of state

pub type UserName = Text
  where not it.is_blank() and it.char_count() <= 100, "Enter a name of up to 100 characters."

// `earliest` is the oldest name on record. It stands in for the names that an approval lacks.
pub data SavedName { current: UserName, earliest: UserName }

pub SavedName is store.Row {
  version = 2
  fn upgrade(take old: UserName) -> SavedName { SavedName(old) }
}

pub fn SavedName.new(name: UserName) -> SavedName { SavedName { current: name, earliest: name } }

pub fn State.name_of(self, user_id: Str) -> Text {
  // The rules and the mutations both call this, so only this claim would notice a slip in it.
  claim if @names.row(user_id) is some(saved) { result == saved.current }

  @names.get(user_id)?.current else ""
}

// Gives someone their name, or a new one. Returns the name that they have now, which stays as it
// was if `name` only differs by its outer spaces.
pub fn State.set_name(edit self, tx: saved_state.Tx, user_id: Str, name: UserName) -> UserName {
  saved = @names.get(user_id) else {
    @names.insert(user_id, SavedName(name))
    return name
  }

  if unicode.trim(name) == unicode.trim(saved.current) { return saved.current }
  @record_rename(tx, :person(user_id), saved.current, name)
  @names.put(user_id, SavedName { ..saved, current: name })
  name
}

// ## Rules

fn check_names(before: State, after: State, edit tx: saved_state.Tx) {
  names = after.names
  is_supervisor = is_by_supervisor(tx)

  only_own_name = names.all_changes(before.names, (member_id, _, _) => member_id == tx.user_id)
  tx.guard_rule("only a supervisor sets someone else's name", only_own_name or is_supervisor)

  are_names_kept = names.all_old_rows(before.names, _ => false)
  kept_people = tx.keeps_rule("only a supervisor changes a name", is_supervisor or are_names_kept)
  proved require kept_people

  are_earliest_names_kept = names.all_changes(before.names, (_, was, now) => {
    was is none or now is none or now?.earliest == was?.earliest
  })

  kept_earliest_names =
    tx.keeps_rule("the earliest name on record never changes", are_earliest_names_kept)
  proved require kept_earliest_names
}
