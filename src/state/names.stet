// People's names.
part of state

pub type UserName = Text
  where not it.is_blank() and it.char_count() <= 100, "Enter a name of up to 100 characters."

// `earliest` is the oldest name on record. It stands in for the names that an approval lacks.
pub data SavedName { current: UserName, earliest: UserName }

pub SavedName is store.Row {
  version = 2
  fn upgrade(take old: UserName) -> SavedName { SavedName(old) }
}

pub fn SavedName.new(name: UserName) -> SavedName { SavedName { current: name, earliest: name } }

pub fn State.name_of(self, user_id: Str) -> Text {
  // The rules and the mutations both call this, so only this claim would notice a slip in it.
  claim if @names.row(user_id) is some(saved) { result == saved.current }

  @names.get(user_id)?.current else ""
}

// Gives someone their name, or a new one. Returns the name that they have now, which stays as it
// was if `name` only differs by its outer spaces.
pub fn State.set_name(edit self, tx: saved_state.Tx, user_id: Str, name: UserName) -> UserName {
  saved = @names.get(user_id) else {
    @names.insert(user_id, SavedName(name))
    return name
  }

  if unicode.trim(name) == unicode.trim(saved.current) { return saved.current }
  @record_rename(tx, :person(user_id), saved.current, name)
  @names.put(user_id, SavedName { ..saved, current: name })
  name
}
